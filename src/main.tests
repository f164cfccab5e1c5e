import server/scenarios { anonymous, kill, start }
import ./office { hire, log_in, try_hire }

fn with_server(scene: fn()) { scenarios.run(main, settings: office.administrator, scene) }

test "only the administrator adds staff, and they outlast a crash" with scenarios {
  with_server(() => {
    (admin, cora) = (log_in("admin"), hire("cora", "custodian"))
    expect try_hire(cora, "bob", "hr").status() == 403
    expect try_hire(anonymous(), "bob", "hr").status() == 401
    expect try_hire(admin, "bob", "Human Resources").status() == 400

    kill()
    start([])
    expect try_hire(admin, "cora", "hr").status() == 409
  })
}
