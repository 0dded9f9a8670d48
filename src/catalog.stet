// The routes for the catalog, which says which versions are the same article.
import error
import json { Json }
import time { Year }
import server/http { Request, Response, SignedIn }
import server/verbs { Verbs }
import ./access { Website }
import ./names { ArticleId, Doi, Label }
import ./state { database, Article, Versions }

pub fn add_routes(edit router: http.Router<Text>) {
  router.read("GET /articles", list)
  router.read("GET /articles/:article", show)
  router.write("PUT /articles/:article", save)
  router.write("DELETE /articles/:article", remove)
}

data ArticleForm is Json { title: Label, publication_year: Year, versions: Versions, doi: Doi? }

data ArticleView is Json {
  id: Text,
  title: Text,
  publication_year: Year,
  versions: Versions,
  doi: Doi?,
}

fn view(id: Str, article: Article) -> ArticleView {
  Article { title, publication_year, versions, doi } = article
  ArticleView { id, title, publication_year, versions, doi }
}

const page_size = 200
data Wanted is http.Query { cursor: Text = "" }
data ArticlePage is Json { articles: List<ArticleView>, next: Text? }

fn list(_: SignedIn<Text>, request: Request, wanted: Wanted) -> ArticlePage {
  database.read(request, state => {
    page =
      state.articles.all().page(wanted.cursor, page_size, (id, article) => some(view(id, article)))
    ArticlePage { articles: page.items, next: page.next }
  })
}

fn show(_: SignedIn<Text>, request: Request, article: ArticleId) -> ArticleView {
  view(article, error.found(database.read(request, state => state.articles.get(article))))
}

fn save(website: Website, request: Request, article: ArticleId, form: ArticleForm) -> Response {
  ArticleForm { title, publication_year, versions, doi } = form
  saved = Article { title, publication_year, versions, doi }
  database.write(request, website.caller, (state, _) => {
    if state.articles.has_conflict(article, saved) {
      fail error.conflict(
        "One of these versions belongs to another article.",
        code: "version_taken",
      )
    }

    status: u16 = if state.articles.has(article) { 200 } else { 201 }
    state.articles.put(article, saved)
    http.json_of(status, view(article, saved))
  })
}

// This frees an article's versions, so that they can be joined to another. No event is removed.
fn remove(website: Website, request: Request, article: ArticleId) -> Response {
  database.write(request, website.caller, (state, _) => {
    if not state.articles.has(article) { fail error.not_found() }
    state.articles.remove(article)
    http.empty(204)
  })
}
