// The spreadsheets that staff can download.
import calls { CallError }
import csv
import error
import server/backend { Staff, User }
import server/http { Request }
import server/sheets
import server/verbs { Verbs }
import ./savings
import ./state { State, database }
import ./storeroom

pub fn add(edit router: backend.Router) {
  router.read("GET /savings.csv", (staff: Staff, request: Request) => {
    download(staff, request, "savings", savings.as_sheet)
  })

  router.read("GET /storeroom.csv", (staff: Staff, request: Request) => {
    download(staff, request, "storeroom", storeroom.as_sheet)
  })
}

fn download(
  staff: Staff,
  request: Request,
  name: Literal,
  make_sheet: fn(State, User, Moment) -> csv.Writer fails CallError,
) -> http.Response {
  now = Clock.now()
  database.read(request, db => {
    sheet = make_sheet(db, User.of_staff(staff), now) catch e {
      fail error.other("{name}: {e.message}")
    }

    sheets.download("{name}.csv", sheet)
  })
}
