// The search for a subject, which the queue and the corrections share.
part of app

// What a search is for: the current tag's meaning, a subject to add, or one to take another's
// place.
pub type Purpose = meaning | addition | replacement(SubjectId)

pub data Search { purpose: Purpose, query: Text, found: List<SubjectId>, selected: Size = 0 }

pub fn App.open_search(edit self, purpose: Purpose) { @search = @new_search(purpose, "") }

pub fn App.search_for(edit self, query: Str) {
  if @search is some(search) and search.query != query {
    @search = @new_search(search.purpose, query)
  }
}

// Until something is typed, a search for a tag's meaning lists its own, however many it has.
fn App.new_search(self, purpose: Purpose, query: Str) -> Search {
  found: List<SubjectId> = if not query.is_blank() {
    @work.tree.search(query)
  } else if purpose is :meaning {
    @queue.asked.meanings.map(meaning => meaning.subject)
  } else {
    []
  }

  Search { purpose, query, found }
}

// Returns the selected subject and closes the search, unless it has found none.
pub fn App.take_found(edit self) -> SubjectId? {
  search = try @search
  subject = try search.found.get(search.selected)
  @search = none
  subject
}
