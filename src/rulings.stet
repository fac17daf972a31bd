// The routes by which a custodian settles what one person calls another.
import error
import json { Json }
import sql { Row }
import server/db { Page, Tx }
import server/http { SignedIn }
import server/verbs { Verbs }
import ./access { Custodian }
import ./community { Community, MaxLinks }
import ./family { Path, Span }
import ./kinship { TermId }
import ./reach { Standing }
import ./screen { Screen, Written }
import ./survey { Finding }
import ./wire { Paging, Remark }
import ./withheld_names

pub fn add_routes(edit router: http.Router<Text>) {
  router.query("GET /rulings", list_rulings)
  router.change_after("PUT /rulings/:speaker_id/:relative_id", check_choice, settle)
  router.change("DELETE /rulings/:speaker_id/:relative_id", reopen)
}

pub data Ruling is Row {
  speaker_id: Int,
  relative_id: Int,
  term_id: TermId,
  path_links: MaxLinks,  // The length of the shortest path that gave the term when it was settled.
  note: Written,
}

pub fn Ruling.standing(self) -> Standing { Standing { term_id: @term_id, path_links: @path_links } }

// The note is null if it has a withheld name in it.
pub data RulingView { speaker_id: Int, relative_id: Int, term_id: TermId, note: Text? }
pub RulingView is Json { writes_null = true }

pub fn Ruling.view(self, screen: Screen) -> RulingView {
  claim result.term_id == @term_id and screen.shows_as(@note, result.note)

  RulingView {
    speaker_id: @speaker_id,
    relative_id: @relative_id,
    term_id: @term_id,
    note: @note.through(screen),
  }
}

pub fn find(edit tx: Tx, speaker_id: Int, relative_id: Int) -> Ruling? {
  tx.one<Ruling>("""
    select * from {access.rulings()} where speaker_id = {speaker_id} and relative_id = {relative_id}
    """)
}

fn list_rulings(_: SignedIn<Text>, edit tx: Tx, paging: Paging) -> Page<RulingView> {
  screen = withheld_names.load_screen(edit tx)
  page = tx.page<Ruling>(access.rulings(), "speaker_id, relative_id", paging.page())
  Page { items: page.items.map(ruling => ruling.view(screen)), next: page.next }
}

pub data Choice { term_id: TermId, note: Remark = "", max_links: MaxLinks? }
Choice is Json { null_is_none = false }

// A choice that the rules support.
data Checked { speaker_id: Int, relative_id: Int, choice: Choice, path_links: Size }

// The search is too long to run in the transaction, so the rules may change before this is saved.
// That's harmless, since each answer checks the ruling again.
fn check_choice(
  _: Custodian,
  take _key: http.CallKey,
  request: http.Request,
  speaker_id: Int,
  relative_id: Int,
  choice: Choice,
) -> Checked {
  (known, standing) = db.snapshot(tx => {
    (Community.load(edit tx), find(edit tx, speaker_id, relative_id))
  })

  support = request.compute(() => find_choice(known, standing, speaker_id, relative_id, choice))
  why: error.Sentence = match support {
    :given(chosen) => return Checked {
      speaker_id,
      relative_id,
      choice,
      path_links: chosen.path.hops.size,
    }
    :not_given => "the rules don't give that term for them"
    :cut_short(links) =>
      "the search was cut short at {links} links, and the rules don't give that term within them"
  }

  fail error.conflict(why, code: "unsupported_term")
}

fn settle(custodian: Custodian, edit tx: Tx, checked: Checked) {
  Checked { speaker_id, relative_id, choice, path_links } = checked
  tx.execute("""
    insert into {access.rulings_for(custodian)} (speaker_id, relative_id, term_id, path_links, note)
    values ({speaker_id}, {relative_id}, {choice.term_id}, {path_links}, {choice.note})
    on conflict (speaker_id, relative_id) do update
    set term_id = excluded.term_id, path_links = excluded.path_links, note = excluded.note
    """)
}

// Whether the rules give a chosen term. A search that was cut short at some length can't say that
// they don't.
pub type Support = given(Finding) | not_given | cut_short(Size)

// answers.stet has the claim that this finds any term that a learner is shown.
pub fn find_choice(
  known: Community,
  standing: Ruling?,
  speaker_id: Int,
  relative_id: Int,
  choice: Choice,
) -> Support {
  // The term is one that the rules give, and its path is no longer than a question can be searched.
  claim if succeeds and result is :given(chosen) {
    span = Span { from_id: speaker_id, to_id: relative_id, max_links: 12 }
    chosen.term == choice.term_id and known.gives(span, chosen.path, chosen.term)
  }

  claim if choice.max_links is none
      and reach.search(known, speaker_id, relative_id, none, standing?.path_links) returns found
      and survey.has_term(found.findings, choice.term_id) {
    succeeds and result is :given(_)
  }

  // A term isn't called unsupported if a path of the length that was wanted gives it.
  claim if succeeds and result is :not_given {
    span = Span { from_id: speaker_id, to_id: relative_id, max_links: choice.max_links else 8 }
    not any path: Path { known.gives(span, path, choice.term_id) }
  }

  // A search is said to be cut short only if it had no `max_links`, and didn't find the term.
  claim if succeeds and result is :cut_short(links) {
    span = Span { from_id: speaker_id, to_id: relative_id, max_links: links }
    choice.max_links is none
      and reach.search(known, speaker_id, relative_id, none, standing?.path_links) returns found
      and found.max_links == links
      and links < 8
      and not any path: Path { known.gives(span, path, choice.term_id) }
  }

  // Only `check_choice` calls a term unsupported.
  claim never fails error.Error { status: 409, .. }
  claim if fails error.Error { status: 422, reason, .. } {
    reach.is_good_advice(reason, choice.max_links)
  }

  Choice { term_id, max_links, .. } = choice
  found = reach.for_ruling(known, standing?.path_links, speaker_id, relative_id, term_id, max_links)
  if found.finding(term_id) is some(chosen) { return :given(chosen) }
  if found.is_cut_short { :cut_short(found.max_links) } else { :not_given }
}

fn reopen(custodian: Custodian, edit tx: Tx, speaker_id: Int, relative_id: Int) {
  tx.must_change("""
    delete from {access.rulings_for(custodian)}
    where speaker_id = {speaker_id} and relative_id = {relative_id}
    """)
}
