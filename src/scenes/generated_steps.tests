// The real server is compared with the model, one step at a time.
import server/scenarios { kill, start }
import ../main { play }
import ../testing/model { found_company, Step }

type Steps = List<Step> where 20 <= it.size <= 60

test "the server accepts, refuses and shows what the model does" (steps: Steps) with scenarios {
  set_time_limit(5m)
  play(() => {
    var (company, model) = found_company()
    for step in steps { company.take_step(edit model, step) }
    kill()
    start([])
    company.expect_to_match(model)
  })
}
