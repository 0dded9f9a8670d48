// Decides whether each of a session's events is counted, and if not, why.
import ./behavior { crawls, in_time_order, repeats_a_click }
import ./event { Event }

// The id of the article that each version belongs to.
pub type Catalog = Map<Text, Text>

// If several reasons apply, the first of these is the one that's stated.
pub type Reason = crawler | double_click | unknown_version

pub data Use { article: Text, is_unique_read: Bool }
pub type Verdict = counted(Use) | excluded(Reason)
pub data Judged { event: Event, verdict: Verdict }

spec fn downloads(event: Event, catalog: Catalog, article: Text) -> Bool {
  event.action is :download and catalog.get(event.version) == some(article)
}

pub spec fn is_right(verdict: Verdict, events: [Event], index: Int, catalog: Catalog) -> Bool {
  if index < 0 or index >= events.size { return false }
  if crawls(events) { return verdict is :excluded(:crawler) }
  if repeats_a_click(events, index) { return verdict is :excluded(:double_click) }
  article = catalog.get(events[index].version) else return verdict is :excluded(:unknown_version)
  is_first = every earlier in 0..index { not downloads(events[earlier], catalog, article) }
  verdict is :counted(use)
    and use.article == article
    and use.is_unique_read == (events[index].action is :download and is_first)
}

spec fn is_read_of(verdict: Verdict, article: Text) -> Bool {
  verdict is :counted(use) and use.is_unique_read and use.article == article
}

// Takes all of one session's events, and returns the verdict on each.
pub fn judge(events: [Event], catalog: Catalog) -> List<Verdict> {
  claim result.size == events.size
  claim every index in 0..events.size { is_right(result[index], events, index, catalog) }

  // No session is two reads of one article, whichever versions it opens.
  claim every article: Text {
    every i in 0..result.size, j in 0..i {
      not (is_read_of(result[i], article) and is_read_of(result[j], article))
    }
  }

  // Removing double clicks never loses a person's read.
  claim if not crawls(events) {
    every article: Text {
      if any event in events { downloads(event, catalog, article) } {
        any verdict in result { is_read_of(verdict, article) }
      }
    }
  }

  if not behavior.is_in_time_order(events) { panic("a session's events are stored in time order") }
  if behavior.is_crawler(events) { return List.filled(events.size, Verdict.excluded(:crawler)) }

  var verdicts = List<Verdict>(), already_read = Set<Text>()
  for index, event in events {
    invariant verdicts.size == index
    invariant every i in 0..index { is_right(verdicts[i], events, i, catalog) }
    invariant every article: Text {
      already_read.has(article) == any i in 0..index { downloads(events[i], catalog, article) }
    }

    invariant every article: Text {
      if already_read.has(article) {
        any verdict in verdicts { is_read_of(verdict, article) }
      }
    }

    if behavior.is_double_click(events, index) {
      verdicts.push(:excluded(:double_click))
    } else if catalog.get(event.version) is some(article) {
      is_unique_read = event.action is :download and not already_read.has(article)
      if is_unique_read { already_read.add(article) }
      verdicts.push(:counted(Use { article, is_unique_read }))
    } else {
      verdicts.push(:excluded(:unknown_version))
    }
  }

  verdicts
}
