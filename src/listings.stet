// The routes that list the trials which a member has set or entered, newest first.
import json { Json }
import server/http { Request, SignedIn }
import server/verbs { Verbs }
import ./access
import ./state { database, Stage, Trial }

pub fn add_routes(edit router: http.Router<Text>) {
  router.read("GET /trials", list_set)
  router.read("GET /entries", list_entered)
}

type PageSize = Int where 1 <= it <= 200
data Wanted is http.Query { from: Text = "", limit: PageSize = 50 }

data Summary { id: Text, title: Text, closes_at: Moment, stage: Stage }
data Listing is Json { trials: List<Summary>, next: Text? }

fn summary(id: Str, trial: Trial) -> Summary {
  Summary { id, title: trial.terms.title, closes_at: trial.terms.closes_at, stage: trial.stage }
}

fn list_set(caller: SignedIn<Text>, request: Request, wanted: Wanted) -> Listing {
  database.read(request, state => {
    rows = state.trials.all_with_key(it => it.examiner, caller.id).reversed()
    page = rows.page(wanted.from, wanted.limit, (id, trial) => summary(id, trial))
    Listing { trials: page.items, next: page.next }
  })
}

fn list_entered(caller: SignedIn<Text>, request: Request, wanted: Wanted) -> Listing {
  database.read(request, state => {
    rows = state.entries.all_with_key(it => it.member, caller.id).reversed()
    page = rows.page(wanted.from, wanted.limit, ((id, _), _) => {
      summary(id, access.own_entry(state, caller.id, id).trial)
    })

    Listing { trials: page.items, next: page.next }
  })
}
