// The route that tells authors and archives what was withdrawn or reinstated.
import json { Json }
import time { Date }
import server/http { Request, SignedIn }
import server/verbs { Verbs }
import ./paging { Page, Wanted }
import ./state { Action, database, Kind, State }

pub fn add_routes(edit router: http.Router<Text>) { router.read("GET /notices", list) }

pub data NoticeView is Json {
  on: Date,
  action: Action,
  kind: Kind,
  id: Text,
  tile: Text,
  reason: Text,
}

fn list(_: SignedIn<Text>, request: Request, wanted: Wanted) -> Page<NoticeView> {
  database.read(request, state => notice_page(state, wanted))
}

pub fn notice_page(state: State, wanted: Wanted) -> Page<NoticeView> {
  page = state.notices.all().page(wanted.from, wanted.limit, (_, notice) => NoticeView {
    on: Date.from_day_number(notice.on),
    action: notice.action,
    kind: notice.item.kind,
    id: notice.item.id,
    tile: notice.item.tile,
    reason: notice.reason,
  })

  Page { items: page.items, next: page.next }
}
