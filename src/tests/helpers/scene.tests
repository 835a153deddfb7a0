// What a test does behind the server's back. A scene begins on 2027-03-01, just after 09:00 UTC.
import sql
import server/db
import server/scenarios { Reply, kill, start, wait }
import server/test_db

// ## Time

// Time passes quickest while the server is off.
pub fn skip(span: Duration) {
  kill()
  wait(span)
  start([])
}

pub fn after(delay: Duration, call: fn() -> Reply) -> Reply {
  wait(delay)
  call()
}

// ## The database

pub fn count_rows(query: Sql) -> Int { test_db.rows(query).size }

pub fn everything_saved() -> List<List<Text?>> {
  test_db.rows("""
    select account::text from account union all select sample::text from sample
    union all select run::text from run union all select reading::text from reading
    union all select release::text from release
    union all select correction::text from correction order by 1
    """)
}

// Takes a lock in the scene's database, as a slow transaction would, and keeps it for a while.
pub fn hold(lock: sql.Statement, span: Duration) {
  with db.Pool = db.new_pool(), db.Db = test_db.of_scene() {
    db.transaction_no_retry(tx => {
      _ = tx.execute_and_count(lock)
      wait(span)
    })
  }
}

// Makes each change to a sample wait for its turn.
pub fn hold_samples(span: Duration) { hold("update sample set status = status", span) }

// Commits the statements together, or returns the name of the database's rule that refused them.
// Any other refusal fails the test, so that a foreign key or a typo can't pass for a rule.
pub fn broken_rule(statements: [sql.Statement]) -> Text? {
  with db.Pool = db.new_pool(), db.Db = test_db.of_scene() {
    db.transaction(tx => for statement in statements { tx.execute(statement) }) catch e {
      detail = "{e.detail()}"
      name =
        detail.strip_prefix("it broke the rule ") else detail.cut_text("(violates ").1 else detail
      return copy name.trim_suffix(")")
    }
  }

  none
}

pub fn add_reading(number: Int) -> sql.Statement {
  "insert into reading values (1, {number}, 40, 500)"
}

// Each pair is a code and an analyte of the first sample.
pub fn stray_correction(number: Int, from: (Str, Str), to: (Str, Str)) -> sql.Statement {
  "insert into correction values (1, {number}, {from.0}, {from.1}, {to.0}, {to.1}, 'stray', 1, now())"
}

pub fn stray_rename(to: (Str, Str)) -> sql.Statement {
  "update sample set code = {to.0}, analyte = {to.1} where id = 1"
}
