// The communities and the texts that several subjects start from.
import server/scenarios { Reply, TestClient }
import /src/kinship { Form }
import ./helpers {
  add_people, add_person, add_rule, new_account, new_id, post_link, post_term, put_list,
}

// ## Building a community

pub data Sample { custodian: TestClient, family: TestClient, learner: TestClient }

// A community that has only these terms so far.
pub fn enter_terms(spellings: [Text]) -> Sample {
  (custodian, family) = (new_account(:custodian), new_account(:family))
  for spelling in spellings { _ = new_id(post_term(custodian, spelling)) }
  Sample { custodian, family, learner: new_account(:learner) }
}

pub fn Sample.add_rule(self, form: Form, when: Str? = none) { _ = add_rule(@custodian, form, when) }

pub fn Sample.link(self, person_id: Int, relation: Str, relative_id: Int) {
  _ = new_id(post_link(@family, person_id, relation, relative_id))
}

pub fn Sample.prefer(self, entries: [Text]) { expect put_list(@custodian, entries).status() == 204 }

pub fn Sample.ask(self, speaker: Int, relative: Int, query: Str = "") -> Reply {
  @learner.get("/people/{speaker}/calls/{relative}{query}")
}

// Joins two people by rows of others, with everyone in a row a spouse of everyone in the next.
pub fn Sample.join_by_rows(self, from: Int, to: Int, rows: Size, width: Size) {
  var last: List<Int> = [from]
  for _ in 0..rows {
    row = List.filled_by(width, _ => add_person(@family, "Pel", :female, 1990))
    for one in last {
      for other in row { @link(one, "spouse", other) }
    }

    last = row
  }

  for one in last { @link(one, "spouse", to) }
}

// ## The sample

// The sample's terms and people are entered in this order, so these are their ids.
pub const mela = 1  // mother
pub const dovo = 2  // father
pub const sefi = 3  // older sister
pub const runi = 4  // a woman's child
pub const kesh = 5  // father's wife
pub const sample_spellings: List<Text> = ["meḻa", "dovo", "sefi", "runi", "kesh"]

pub const tavi = 1  // He is Nia's and Bemo's son.
pub const nia = 2
pub const ora = 3  // She is Nia's older sister.
pub const bemo = 4
pub const pel = 5  // She is linked to nobody.

pub fn enter_sample() -> Sample {
  sample = enter_terms(sample_spellings)
  sample.add_rule(:link(:parent, mela), when: `{"relative_sex":"female"}`)
  sample.add_rule(:link(:parent, dovo), when: `{"relative_sex":"male"}`)
  sample.add_rule(:link(:sibling, sefi), when: `{"relative_sex":"female","relative_age":"older"}`)
  sample.add_rule(:link(:child, runi), when: `{"speaker_sex":"female"}`)
  sample.add_rule(:same_term(sefi), when: `{"via_sex":"female"}`)

  expect add_person(sample.family, "Tavi", :male, 2010) == tavi
  expect add_person(sample.family, "Nia", :female, 1985) == nia
  expect add_person(sample.family, "Ora", :female, 1980) == ora
  expect add_person(sample.family, "Bemo", :male, 1982) == bemo
  expect add_person(sample.family, "Pel", :female, 1990) == pel

  sample.link(nia, "child", tavi)
  sample.link(tavi, "parent", bemo)
  sample.link(ora, "sibling", nia)
  sample
}

// Ora marries Bemo, so Tavi now reaches her through his father too. Returns that link's id.
pub fn Sample.add_marriage(self) -> Int {
  @add_rule(:link(:spouse, kesh))
  @add_rule(:combine(dovo, kesh, kesh))
  new_id(post_link(@family, bemo, "spouse", ora))
}

// ## The smallest community

// Nia is Tavi's parent, and the rules give each of these for that. They're the sample's first
// terms.
pub fn enter_parent(custodian: TestClient, terms: [Int]) {
  for term in terms {
    expect new_id(post_term(custodian, sample_spellings[term - 1])) == term
    _ = add_rule(custodian, :link(:parent, term))
  }

  expect add_people(custodian, ["Tavi", "Nia"]) == [tavi, nia]
  _ = new_id(post_link(custodian, tavi, "parent", nia))
}

pub fn enter_smallest() -> Sample {
  sample = enter_terms([])
  enter_parent(sample.custodian, [mela])
  sample
}

// ## Spellings and styles

// These differ only in case, in spaces, or in how an accent is encoded.
pub const awkward_spellings: List<Text> = [
  "ŋaḻa",
  "ŋal\u{331}a",
  "Ŋaḻa",
  " ŋaḻa ",
  "ŋa'ḻa",
  "ŋa’ḻa",
  `ŋa"ḻa\`,
]

// Each is someone's name, and may be listed for anyone.
pub table Name | plain: Str {
  nia_korrel   | "Nia Korrel"
  nia          | "Nia"
  bibi         | "Bibi"
}

pub type Style = plain | capitals | underlined | hyphenated | full_width | bold | last_circled

pub fn Style.apply(self, plain: Str) -> Text {
  var styled = ""
  for at, byte in plain.bytes {
    letter = Char(byte.lower_ascii())
    styled.add(
      if not byte.is_letter() {
        "{letter}"
      } else {
        match self {
          :plain => "{Char(byte)}"
          :capitals => "{letter}".upper_ascii()
          :underlined => "{letter}\u{331}"
          :hyphenated => "{letter}-"
          :full_width => in_alphabet('ａ', letter)
          :bold => in_alphabet('𝐚', letter)
          :last_circled => in_alphabet(if at == plain.size - 1 { 'ⓐ' } else { 'a' }, letter)
        }
      }
    )
  }

  styled
}

fn in_alphabet(its_a: Char, letter: Char) -> Text {
  "{Char.of(u32(Int(its_a) + Int(letter) - Int('a'))) else panic("an alphabet has 26 letters")}"
}
