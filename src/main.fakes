// A file of tests says `with main` to get a simulated machine that has the server's secrets.
import keys { FakeKeys }
import server/scenarios

with scenarios

pub const admin_token: Str = "an admin's token"

// The test database accepts any client, so its password is empty.
with Keys, KeyChecks =
  FakeKeys.with_keys([("DATABASE_URL", "".bytes), ("ADMIN_TOKEN", admin_token.bytes)])
