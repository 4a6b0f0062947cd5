// The routes by which translators find their work.
import json { Json }
import server/http { Request, SignedIn }
import server/verbs { Verbs }
import ./access
import ./language { Tag }
import ./paging { Paging }
import ./state { database }

pub fn add_routes(edit router: http.Router<Text>) {
  router.read("GET /languages/:language/jobs", list)
}

data JobSummary is Json { id: Text, context: Text, text: Text }

data JobPage { total: Int, jobs: List<JobSummary>, next: Text? }
JobPage is Json { writes_null = true }

fn list(caller: SignedIn<Text>, request: Request, language: Tag, paging: Paging) -> JobPage {
  database.read(request, state => {
    translator = access.translator(state, caller.id, language)
    rows = state.jobs.all_by(it => it.queue).under(translator.language)
    page = rows.page(paging.from, paging.limit, (id, job) => {
      JobSummary { id, context: job.source.context, text: job.source.text }
    })

    total = state.jobs.all_by(it => it.queue).under(translator.language).count()
    JobPage { total, jobs: page.items, next: page.next }
  })
}
