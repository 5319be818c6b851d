// The real server answers as the plain model does, and drops a report that it refuses.
import random
import server/scenarios { power_loss, start }
import ./model { Model }
import ./scene { listings, send, set_up, with_server }
import ./staff

with scenarios

test "a batch that's refused partway puts nothing on the belt" {
  with_server(() => {
    _ = set_up([:open([1])])
    expect send("chef", "MAKE tuna 9 8 9") == "ERR occupied"
    expect send("chef", "BELT") == "OK time 0 plates 0"
  })
}

// The other comparisons use terminal.tests, which undoes a refused report by itself.
test "the real server agrees with the plain model, through refusals and power failures" (
  seed: u64,
) {
  set_time_limit(120s)
  with_server(() => {
    var model = Model {}, rng = random.new(seed), restarts = 0
    for sizes in staff.rooms.first_items(2) {
      for index in 0..40 {
        report = staff.report_at(index, 40, sizes, model, edit rng)
        expect send("chef-{restarts}", report.line()) == model.apply(report)
        if rng.below(10) == 0 {
          power_loss()
          start([])
          restarts += 1
        }

        expect listings("reader-{restarts}") == model.listings()
      }
    }
  })
}
