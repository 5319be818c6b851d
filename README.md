# Sushi Belt Chef's Console

A TCP console that tells a sushi chef what to put on the belt next. SPEC.md has the brief.
