// What counts as a search that a former analyst has seen. The ads are new each time.
import random
import unicode
import server/scenarios { TestClient, kill, start, wait }
import ../share/sample_files { file_for, with_employer_column }
import ../share/sample_text { invisible_chars }
import ../share/searches { Search, search_key }
import ./contests
import ./helpers/accounts { invited, joined, signed_in }
import ./helpers/entering { enter_at, enter_study }
import ./helpers/reviewing { is_kept_from }
import ./judging
import ./main { play }
import ./people
import ./studies

fn enter_searches(author: TestClient, names: [Text], employer: Str) -> Text {
  enter_study(author, with_employer_column(file_for(names), employer))
}

test "a search isn't new to a former analyst for being spaced differently" with scenarios {
  play(() => {
    (admin, (ann, ann_id), bo) = (signed_in("admin"), invited("ann", :analyst), joined("bo"))
    odd: List<Search> = ["night  nurse", "day\u{a0}porter", "\u{200e}school cook"]
    first_ids = (odd + ["van driver"]).map(search => enter_at(ann, search, ""))
    admin.send(Server.people.set_role(ann_id, :reviewer))
    wait(1s)
    _ = enter_searches(admin, odd.map(it => Text(it)) + ["bus driver"], "Acme")
    _ = enter_at(admin, "van  driver", "Brill")
    _ = enter_at(admin, "van driver\u{200b}", "Crane")

    expect ann.send(Server.judging.queue()).map(it => it.search) == ["bus driver"]
    later = bo.send(Server.judging.queue()).filter(it => not first_ids.has(it.id))
    expect later.size == 6
    for waiting in later {
      expect waiting.search == "bus driver" or is_kept_from(ann, waiting.id)
      expect not is_kept_from(bo, waiting.id)
    }
  })
}

const gaps: List<Text> = [" ", "  ", "\t", "\u{a0}", " \u{2009}", "\u{3000}"]

// The same words, with any capitals, spacing and invisible characters.
fn respelled(edit rng: random.Rng, words: Str) -> Text {
  var text = ""
  for char in " {words} ".chars {
    if rng.below(8) == 0 { text.add(invisible_chars[rng.below(invisible_chars.size)]) }
    letter: Text = if rng.below(4) == 0 { unicode.upper("{char}") } else { "{char}" }
    text.add(if char == ' ' { gaps[rng.below(gaps.size)] } else { letter })
  }

  text
}

// Enters it as a contest or in a study. Returns its contest's id, and its study's if it has one.
fn enter_somehow(
  edit rng: random.Rng,
  admin: TestClient,
  words: Str,
  employer: Str,
) -> (Text, Text?) {
  search = Search.of(respelled(edit rng, words)) else panic("it's short enough")
  if rng.below(2) == 0 { return (enter_at(admin, search, employer), none) }

  study_id = enter_searches(admin, [search, employer], employer)
  listed = admin.send(Server.studies.get(study_id)).searches
  (copy listed.filter(it => it.search != employer)[0].id, study_id)
}

test "a former analyst is kept from just the searches that have the words of an earlier one" (
  seed: u32,
) with scenarios {
  set_time_limit(5m)
  play(() => {
    var rng = random.new(seed)
    (admin, (ann, ann_id)) = (signed_in("admin"), invited("ann", :analyst))
    (id, study_id) = enter_somehow(edit rng, admin, "café night cook", "Acme")
    if rng.below(2) == 0 {
      match study_id {
        some(whole) => admin.send(Server.studies.delete(whole))
        none => admin.send(Server.contests.delete(id))
      }
    }

    admin.send(Server.people.set_role(ann_id, :reviewer))
    wait(1s)
    if rng.below(2) == 0 {
      kill()
      start([])
    }

    expect is_kept_from(ann, enter_somehow(edit rng, admin, "café night cook", "Brill").0)
    expect not is_kept_from(ann, enter_somehow(edit rng, admin, "café night cooks", "Crane").0)
  })
}

// An earlier release kept just the `name_key` of a search that it deleted.
test "a search has the same key as its name_key does" (text: Text, seed: u32) {
  var rng = random.new(seed)
  for search in [text, "ΟΔΟΣ ΜΑΣ", "İş Straße", "cafe\u{301} ᾼ"] {
    spelling = respelled(edit rng, search)
    expect search_key(unicode.name_key(spelling)) == search_key(spelling)
  }
}
