// Starting on the rows that an earlier release saved.
import json
import sql
import unicode
import server/db
import server/scenarios { TestClient, anonymous, becomes_true, start }
import server/test_db
import /src/main { Release, with_upgrade_from }
import ./helpers {
  add_people, add_person, admin, found, is_over_quota, new_account, numbered_forms, put_forms,
  shown_names, take_back, texts_in, withhold_as_early_builds_did,
}

with main

// ## Terms and people

test "terms that an earlier release saved in both encodings stay, and their meanings can change" {
  inserts: List<Sql> = [
    "insert into term (spelling, meaning) values ('me\u{1e3b}a', ''), ('mel\u{331}a', '')",
  ]
  with_upgrade_from(:before_turned_orders, inserts, () => {
    custodian = new_account(:custodian)
    expect custodian.patch("/terms/1", `{"meaning":"mother"}`).status() == 204
    whole = json.object().put("spelling", "mel\u{331}a").put("meaning", "aunt").finish()
    expect custodian.patch("/terms/2", whole).status() == 204

    listed = custodian.get("/terms")
    expect texts_in(listed, "items", "spelling") == "me\u{1e3b}a mel\u{331}a"
    expect texts_in(listed, "items", "meaning") == "mother aunt"
  })
}

test "people whom an earlier release saved are found" {
  inserts: List<Sql> = ["insert into person (entered_by, name) values (1, 'Ora'), (1, 'Ṉiall')"]
  with_upgrade_from(:before_styles, inserts, () => { expect found(admin(), "nia") == [2] })
}

// ## Withheld names

test "a name with a dotless i that an earlier release withheld is hidden in both cases" {
  inserts: List<Sql> = [
    "insert into person (entered_by, name) values (1, 'Yıldız'), (1, 'YILDIZ'), (1, 'Ora')",
    "insert into withheld_name values (1, 'Yıldız', convert_to('yıldız', 'UTF8'))",
  ]

  with_upgrade_from(:before_dotless_i, inserts, () => {
    listed = admin().get("/people")
    expect [0, 1, 2].map(i => listed.json_at("items.{i}.name")) == ["null", "null", `"Ora"`]
  })
}

test "a name that an earlier release withheld is hidden surname first" {
  inserts: List<Sql> = [
    "insert into person (entered_by, name) values (1, 'Ora Jane Venn'), (1, 'Ma''ri')",
    """
      insert into withheld_name (person_id, name, letters, listed_as)
      values (1, 'Ora Jane Venn', 'orajanevenn', 'Ora Jane Venn'), (2, 'Ma''ri', 'mari', 'Ma''ri')
      """,
  ]

  with_upgrade_from(:before_turned_orders, inserts, () => {
    family = new_account(:family)
    others: List<Text> = ["Venn, Ora", "Jane Ora Venn", "Rima"]
    _ = (add_people(family, ["Venn, Ora Jane", "Jane Venn Ora"]), add_people(family, others))
    expect shown_names(family) == others
  })
}

test "a full-width name that an earlier release withheld is hidden in ordinary letters too" {
  inserts: List<Sql> = [
    "insert into person (entered_by, name) values (1, 'Ｎí𝐀'), (1, 'Nia'), (1, 'Ora')",
    "insert into withheld_name values (1, 'Ｎí𝐀', convert_to('ｎi𝐀', 'UTF8'))",
  ]

  with_upgrade_from(:before_styles, inserts, () => {
    listed = admin().get("/people")
    expect [0, 1, 2].map(i => listed.json_at("items.{i}.name")) == ["null", "null", `"Ora"`]
  })
}

test "a styled name that an earlier release withheld is hidden as it would be today" {
  people: Sql = """
    insert into person (entered_by, name)
    values (1, 'Marceŀla'), (1, 'ǅana'), (1, 'ﺃﺣﻤﺪ'), (1, '𝚴𝛊𝛋𝛐𝛓'), (1, 'Kʷala'), (1, 'Ｎｉａ™')
    """
  first_rows: Sql = """
    insert into withheld_name values
      (1, 'Marceŀla', 'marceŀla'), (2, 'ǅana', 'ǆana'), (3, 'ﺃﺣﻤﺪ', 'ﺃﺣﻤﺪ'), (4, '𝚴𝛊𝛋𝛐𝛓', '𝚴𝛊𝛋𝛐𝛓'),
      (5, 'Kʷala', 'kala'), (6, 'Ｎｉａ™', 'ｎｉａ')
    """

  // What a later release added to those, by its migrations and when five plain forms were listed.
  later_rows: Sql = """
    insert into withheld_name (person_id, name, letters, listed_as) values
      (1, 'Marcel·la', 'marcel·la', 'Marceŀla'), (2, 'Džana', 'dz\u{30c}ana', 'ǅana'),
      (3, 'أحمد', '\u{627}\u{654}حمد', 'ﺃﺣﻤﺪ'), (4, 'Νικος', 'Νικος', '𝚴𝛊𝛋𝛐𝛓'),
      (5, 'Kwala', 'kwala', 'Kʷala'), (6, 'NiaTM', 'nia', 'Ｎｉａ™')
    """

  release = each(Release.before_dotless_i, Release.before_turned_orders)
  inserts: List<Sql> = if release is :before_dotless_i {
    [people, first_rows]
  } else {
    [people, first_rows, later_rows]
  }

  with_upgrade_from(release, inserts, () => {
    custodian = new_account(:custodian)
    plain: List<Text> = ["Marcel·la", "Džana", "أحمد", "Νικος", "Kwala", "Nia", "Kala"]
    _ = add_people(custodian, plain + ["NiaTM"])
    expect shown_names(custodian) == ["NiaTM"]
    for name in plain[..5] { expect found(custodian, name) == [] }

    expect put_forms(custodian, 6, ["NiaTM"]).status() == 204
    expect shown_names(custodian) == []
    expect take_back(custodian, 6, ["NiaTM"]).status() == 204
    expect shown_names(custodian) == ["NiaTM"]
  })
}

// Names that between them have each letter and digit that Unicode has an ordinary form for. The two
// that are whole phrases are left out, since the screen doesn't change them.
fn names_in_every_style() -> List<Text> {
  var styled = List<Text>()
  for code in 0..0x2_0000 {
    c = Char.of(u32(code)) else continue
    is_cased = unicode.is_upper(c) or unicode.is_lower(c)
    if not is_cased and not unicode.is_letter(c) and not unicode.is_digit(c) { continue }
    if unicode.nfkc("{c}") != "{c}" and c is not '\u{fdfa}' | '\u{fdfb}' { styled.push("{c}") }
  }

  styled.chunks(24).map(letters => "Ｎ{letters.join("")}a")
}

fn is_hidden(client: TestClient, name: Text) -> Bool {
  client.get("/people/{add_person(client, name)}").json_at("name") == "null"
}

test "every styled letter that an early release saved is hidden, and so is any form listed since" {
  set_time_limit(120s)
  (is_own_name, symbol) = (each(true, false), each("", "™"))
  names = names_in_every_style()
  with_upgrade_from(:before_dotless_i, autostart: false, () => {
    for i, name in names {
      saved: List<Text> = if is_own_name { [name + symbol] } else { ["Pel {i}", name + symbol] }
      with db.Pool = db.new_pool(), db.Db = test_db.of_scene() {
        _ = db.execute("insert into person (entered_by, name) values (1, {saved[0]})")
      }

      for form in saved { withhold_as_early_builds_did(i + 1, form) }
    }

    start([])
    expect becomes_true(1m, () => anonymous().get("/healthz").end is :status(200))
    custodian = new_account(:custodian)
    for i, name in names {
      (plain, spelled_out) = (unicode.nfkc(name), unicode.nfkc(name + symbol))
      expect is_hidden(custodian, plain)

      // The upgrade has given one of the person's rows this name, though not always its letters.
      expect put_forms(custodian, i + 1, [spelled_out]).status() == 204
      expect is_hidden(custodian, spelled_out)
    }
  })
}

// ## Forms

test "a form that an earlier release saved is taken back whole, and no other with it" {
  // The upgrade gives each styled form a row in ordinary letters, where ™ becomes TM.
  inserts: List<Sql> = [
    """
      insert into person (entered_by, name)
      values (1, 'Ｎｉａ™'), (1, 'Nia'), (1, 'Bibi'), (1, 'Ｂｉｂｉ'), (1, 'Mela'), (1, 'Zuzu')
      """,
    """
      insert into withheld_name select 1, name, convert_to(letters, 'UTF8') from (values
        ('Ｎｉａ™', 'ｎｉａ'), ('Ｂｉｂｉ', 'ｂｉｂｉ'), ('Meḻa', 'mela'), ('MELA', 'mela'),
        ('Ｚｕｚｕ™', 'ｚｕｚｕ')) saved (name, letters)
      """,
  ]

  with_upgrade_from(:before_styles, inserts, () => {
    custodian = new_account(:custodian)
    expect take_back(custodian, 1, ["Nia", "NiaTM", "ZuzuTM"]).status() == 204
    expect shown_names(custodian) == []
    expect take_back(custodian, 1, ["bibi", "mela"]).status() == 204
    expect shown_names(custodian) == ["Bibi", "Ｂｉｂｉ", "Mela"]
    expect take_back(custodian, 1, ["Zuzu"]).status() == 204
    expect shown_names(custodian) == ["Bibi", "Ｂｉｂｉ", "Mela", "Zuzu"]
  })
}

test "a styled form that an earlier release saved costs nothing again, and is taken back whole" {
  inserts: List<Sql> = [
    "insert into person (entered_by, name) values (1, 'Tavi'), (1, 'Marcel·la'), (1, 'Kwala')",
    """
      insert into withheld_name
      values (1, 'Tavi', 'tavi'), (1, 'Marceŀla', 'marceŀla'), (1, 'Kʷala', 'kala')
      """,
  ]

  with_upgrade_from(:before_dotless_i, inserts, () => {
    custodian = new_account(:custodian)
    forms: List<Text> = ["Marcel·la", "Kwala"]
    expect put_forms(custodian, 1, numbered_forms(1, 500) + forms).status() == 204
    expect shown_names(custodian) == []
    expect take_back(custodian, 1, forms).status() == 204
    expect shown_names(custodian) == forms
  })
}

test "forms that an earlier release saved stay hidden, and count against no account" {
  inserts: List<Sql> = [
    "insert into person (entered_by, name) values (1, 'Tavi'), (1, 'Form 600'), (1, 'Ora')",
    "insert into withheld_name values (1, 'Tavi', convert_to('tavi', 'UTF8'))",
    """
      insert into withheld_name
      select 1, 'Form ' || n, convert_to('form' || n, 'UTF8') from generate_series(1, 600) n
      """,
  ]

  with_upgrade_from(:before_taking_back, inserts, () => {
    family = new_account(:family)
    expect shown_names(family) == ["Ora"]
    expect put_forms(family, 1, numbered_forms(1, 1100)).status() == 204
    expect is_over_quota(put_forms(family, 1, numbered_forms(1101, 1)))
  })
}
