import server/scenarios { anonymous }
import ./steps { log_in_as_admin, set_places, sign_up, with_server }

with scenarios

test "only an administrator sets an institution's places" {
  with_server(() => {
    expect set_places(anonymous(), "kavli", 2).status() == 401
    expect set_places(sign_up("ann").client, "kavli", 2).status() == 403
    expect set_places(log_in_as_admin(), "kavli", -1).status() == 400
    expect set_places(log_in_as_admin(), "kavli", 2).int_at("places") == 2
  })
}
