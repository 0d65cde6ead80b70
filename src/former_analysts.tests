// Which contests an analyst is kept from once they've been made a reviewer.
import random
import unicode
import server/scenarios { TestClient, kill, move_clock, start, wait }
import ../share/sample_files { file_for, with_employer_column }
import ../share/sample_text { invisible_chars }
import ../share/searches { Search, search_key }
import ./contests
import ./example
import ./helpers/accounts { invited, joined, signed_in }
import ./helpers/entering {
  ad_k, baker, enter_at, enter_sample, enter_study, enter_unrelated, sample, sample_from,
}
import ./helpers/reviewing { is_kept_from, judge_next, offers, queued }
import ./judging
import ./main { play }
import ./people
import ./roles { Role }
import ./studies

test "an analyst who becomes a reviewer judges only searches that are new since" with scenarios {
  play(() => {
    (admin, (al, al_id), (bo, bo_id)) = (signed_in("admin"), invited("al", :analyst), invited("bo"))
    seen = enter_sample(admin, "nurse")
    for id in [al_id, bo_id] { admin.send(Server.people.set_role(id, :reviewer)) }
    wait(1s)
    (unseen, copied) = (enter_unrelated(admin, "cook"), enter_unrelated(admin, "Nurse"))

    expect al.send(Server.judging.queue()).map(it => it.search) == ["cook"]
    expect bo.send(Server.judging.queue()).map(it => it.search) == ["nurse", "cook", "Nurse"]
    for id in [seen, copied] {
      expect al.send(Server.judging.judge(id, ad_k, :suitable)) fails e
        and e.message.ends_with("you could see its rankings as an analyst.")
    }

    expect judge_next(al, unseen, :suitable) == "Ad K"
  })
}

test "a search that's deleted and entered again isn't new to a former analyst" with scenarios {
  play(() => {
    (admin, (al, al_id)) = (signed_in("admin"), invited("al", :analyst))
    seen = enter_sample(al)
    admin.send(Server.people.set_role(al_id, :reviewer))
    admin.send(Server.contests.delete(seen))
    wait(1s)

    // It has the same ads, the same search, or both.
    proposal = each(sample("cook"), sample_from("Ritz", sample().search), sample())
    again = admin.send(Server.contests.enter(proposal))

    expect al.send(Server.judging.queue()).is_empty()
    expect al.send(Server.judging.judge(again, ad_k, :suitable)) fails e and e.kind is :forbidden
    expect judge_next(joined("bo"), again, :suitable) == "Ad K"
  })
}

test "rankings that a former analyst saw aren't new under a reworded search" with scenarios {
  play(() => {
    (admin, (al, al_id)) = (signed_in("admin"), invited("al", :analyst))
    _ = enter_sample(al, "night nurse")
    admin.send(Server.people.set_role(al_id, :reviewer))
    wait(1s)
    again = enter_sample(admin, each("night  nurse", "nurse for nights"))

    expect al.send(Server.judging.queue()).is_empty()
    expect al.send(Server.judging.judge(again, ad_k, :suitable)) fails e and e.kind is :forbidden
    expect judge_next(joined("bo"), again, :suitable) == "Ad K"
  })
}

test "the form's example is never new to a former analyst" with scenarios {
  play(() => {
    (admin, (al, al_id)) = (signed_in("admin"), invited("al", :analyst))
    proposal = al.send(Server.example.proposal())
    admin.send(Server.people.set_role(al_id, :reviewer))
    wait(1s)
    id = admin.send(Server.contests.enter(proposal))

    expect al.send(Server.judging.queue()).is_empty()
    expect judge_next(joined("bo"), id, :suitable) == "Part-time Barista"
  })
}

test "a former analyst can't judge what they saw before the clock was set back" with scenarios {
  play(() => {
    (admin, (al, al_id)) = (signed_in("admin"), invited("al", :analyst))
    move_clock(10m)
    id = enter_sample(al)
    move_clock(-10m)
    admin.send(Server.people.set_role(al_id, :reviewer))

    expect al.send(Server.judging.queue()).is_empty()
    expect al.send(Server.judging.judge(id, ad_k, :suitable)) fails e and e.kind is :forbidden
  })
}

test "each time as an analyst or an admin rules out the searches until then" with scenarios {
  play(() => {
    (admin, (bo, bo_id)) = (signed_in("admin"), invited("bo"))
    for role in [Role.analyst, :admin] {
      _ = enter_unrelated(admin, "before {role.name}")
      admin.send(Server.people.set_role(bo_id, role))
      _ = enter_unrelated(admin, "while {role.name}")
      admin.send(Server.people.set_role(bo_id, :reviewer))
      wait(1s)
      _ = enter_unrelated(admin, "after {role.name}")
      expect bo.send(Server.judging.queue()).map(it => it.search) == ["after {role.name}"]
    }
  })
}

test "a former analyst is kept from just the searches that they could have seen" with scenarios {
  play(() => {
    (admin, (al, al_id)) = (signed_in("admin"), invited("al", :analyst))
    _ = enter_sample(al, "Bakery")
    admin.send(Server.people.set_role(al_id, :reviewer))
    wait(1s)

    // They've seen bakery's search, and one of events' ads.
    _ = enter_study(admin, file_for(["bakery", "events", "market"]).replace("Glazier", "Ad K"))
    expect offers(al) == ["market: Baker"]
    expect al.send(Server.judging.judge(queued(joined("bo"), "events"), baker, :suitable)) fails e
      and e.kind is :forbidden
  })
}

// ## How a search is spelled
// The ads are new each time.

fn enter_searches(author: TestClient, names: [Text], employer: Str) -> Text {
  enter_study(author, with_employer_column(file_for(names), employer))
}

test "a search isn't new to a former analyst for being spaced differently" with scenarios {
  play(() => {
    (admin, (ann, ann_id), bo) = (signed_in("admin"), invited("ann", :analyst), joined("bo"))
    odd: List<Search> = ["night  nurse", "day\u{a0}porter", "\u{200e}school cook"]
    first_ids = (odd + ["van driver"]).map(search => enter_at(ann, search, ""))
    admin.send(Server.people.set_role(ann_id, :reviewer))
    wait(1s)
    _ = enter_searches(admin, odd.map(it => Text(it)) + ["bus driver"], "Acme")
    _ = enter_at(admin, "van  driver", "Brill")
    _ = enter_at(admin, "van driver\u{200b}", "Crane")

    expect ann.send(Server.judging.queue()).map(it => it.search) == ["bus driver"]
    later = bo.send(Server.judging.queue()).filter(it => not first_ids.has(it.id))
    expect later.size == 6
    for waiting in later {
      expect waiting.search == "bus driver" or is_kept_from(ann, waiting.id)
      expect not is_kept_from(bo, waiting.id)
    }
  })
}

test "two words are the same search with any gap between them, but not with none" with scenarios {
  play(() => {
    (admin, (ann, ann_id)) = (signed_in("admin"), invited("ann", :analyst))
    _ = enter_at(ann, "book keeper", "Acme")
    admin.send(Server.people.set_role(ann_id, :reviewer))
    wait(1s)
    _ = (enter_at(admin, "Book  Keeper", "Brill"), enter_at(admin, "bookkeeper", "Crane"))
    expect ann.send(Server.judging.queue()).map(it => it.search) == ["bookkeeper"]
  })
}

const gaps: List<Text> = [" ", "  ", "\t", "\u{a0}", " \u{2009}", "\u{3000}"]

// The same words, with any capitals, spacing and invisible characters.
fn respelled(edit rng: random.Rng, words: Str) -> Text {
  var text = ""
  for char in " {words} ".chars {
    if rng.below(8) == 0 { text.add(invisible_chars[rng.below(invisible_chars.size)]) }
    letter: Text = if rng.below(4) == 0 { unicode.upper("{char}") } else { "{char}" }
    text.add(if char == ' ' { gaps[rng.below(gaps.size)] } else { letter })
  }

  text
}

// Enters it as a contest or in a study. Returns its contest's id, and its study's if it has one.
fn enter_somehow(
  edit rng: random.Rng,
  admin: TestClient,
  words: Str,
  employer: Str,
) -> (Text, Text?) {
  search = Search.of(respelled(edit rng, words)) else panic("it's short enough")
  if rng.below(2) == 0 { return (enter_at(admin, search, employer), none) }

  study_id = enter_searches(admin, [search, employer], employer)
  listed = admin.send(Server.studies.get(study_id)).searches
  (copy listed.filter(it => it.search != employer)[0].id, study_id)
}

test "a former analyst is kept from just the searches that have the words of an earlier one" (
  seed: u32,
) with scenarios {
  set_time_limit(5m)
  play(() => {
    var rng = random.new(seed)
    (admin, (ann, ann_id)) = (signed_in("admin"), invited("ann", :analyst))
    (id, study_id) = enter_somehow(edit rng, admin, "café night cook", "Acme")
    if rng.below(2) == 0 {
      match study_id {
        some(whole) => admin.send(Server.studies.delete(whole))
        none => admin.send(Server.contests.delete(id))
      }
    }

    admin.send(Server.people.set_role(ann_id, :reviewer))
    wait(1s)
    if rng.below(2) == 0 {
      kill()
      start([])
    }

    expect is_kept_from(ann, enter_somehow(edit rng, admin, "café night cook", "Brill").0)
    expect not is_kept_from(ann, enter_somehow(edit rng, admin, "café night cooks", "Crane").0)
  })
}

// An earlier release kept just the `name_key` of a search that it deleted.
test "a search has the same key as its name_key does" (text: Text, seed: u32) {
  var rng = random.new(seed)
  for search in [text, "ΟΔΟΣ ΜΑΣ", "İş Straße", "cafe\u{301} ᾼ"] {
    spelling = respelled(edit rng, search)
    expect search_key(unicode.name_key(spelling)) == search_key(spelling)
  }
}
