// The routes that follow a recall from its failed check to its close.
import json { Json }
import server/http { Request, SignedIn }
import server/verbs { Verbs }
import ./checks
import ./lab/access
import ./lab/recalling { Recall }
import ./lab/state { database }
import ./lab/statuses { Counts }
import ./paging { Listing, Paging, listing }

pub fn add_routes(edit router: http.Router<Text>) {
  router.with(checks.failure_limits, group => {
    group.read("GET /recalls", list)
    group.read("GET /recalls/:id", show)
  })
}

data RecallView is Json { id: Text, standard: Text, counts: Counts, is_closed: Bool }

fn view(id: Str, recall: Recall) -> RecallView {
  Recall { standard, counts } = recall
  RecallView { id, standard, counts, is_closed: counts.is_closed() }
}

fn list(caller: SignedIn<Text>, request: Request, paging: Paging) -> Listing<RecallView> {
  database.read(request, state => {
    listing(recalling.recalls(state, access.viewer_for(caller), paging), view)
  })
}

fn show(caller: SignedIn<Text>, request: Request, id: Str) -> RecallView {
  database.read(request, state => view(id, recalling.recall(state, access.viewer_for(caller), id)))
}
