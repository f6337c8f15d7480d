// Reads an issued statement along with its split, which is remembered after the first read.
import error
import time
import server/http { Request, SignedIn }
import server/marks
import ./access { Viewer }
import ./shares { Sharer, Split }
import ./state { State, Statement, database }

// A statement that the viewer may see, and how its amount due is shared.
pub data Issued { viewer: Viewer, statement: Statement, split: Split }

type Outcome<T> = shown(T) | refused(error.Error)

// Checks the caller's access and runs `show`, in one read of the store. A quarter that's still
// running has lines but no statement, and gets 404.
pub fn read_issued<T: Copy + Owned>(
  caller: SignedIn<Text>,
  request: Request,
  customer: Str,
  quarter: time.Date,
  show: pure fn(State, Issued) -> T fails error.Error allowing marks.Rows,
) -> T {
  // A read of the store can't use a port, so the cache is used before it and after it.
  known = Splits.get(customer, quarter)
  (split, outcome) = database.read(request, state => {
    viewer = access.viewer(state, caller, customer, :billing)
    statement = error.found(state.statements.get((viewer.customer, quarter)))
    issued = Issued { viewer, statement, split: known else read_split(state, viewer, statement) }

    // The split is kept even if `show` refuses, or each trace of a stranger would read every line.
    shown = show(state, issued) catch refusal { return (issued.split, Outcome<T>.refused(refusal)) }
    (issued.split, Outcome<T>.shown(shown))
  })

  // Two requests may both work a split out, and then they get the same answer.
  if known is none { Splits.put(customer, quarter, split) }
  match take outcome {
    :shown(reply) => reply
    :refused(refusal) => fail refusal
  }
}

// Reads all of the statement's lines, since who gets a leftover cent depends on everyone.
fn read_split(state: State, viewer: Viewer, statement: Statement) -> Split {
  rows = state.lines.all().under((viewer.customer, statement.quarter.first_day))
  people = rows.map(row => Sharer { email: row.key().2, extra_days: row.value().extra_days })
  shares.split_among(people, statement.totals)
}

// The splits of the statements that have been read since the server started, by customer and
// quarter. An issued statement and its lines never change, so none of these goes out of date.
type KnownSplits { splits: Map<(Text, time.Date), Split> = Map() }

fn KnownSplits.get(self, customer: Str, quarter: time.Date) -> Split? {
  @splits.get((customer, quarter))
}

fn KnownSplits.put(edit self, customer: Str, quarter: time.Date, split: Split) {
  @splits.put((customer, quarter), split)
}

locked port Splits = KnownSplits { get, put }
default Splits = KnownSplits {}
