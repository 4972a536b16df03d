import random
import server/scenarios
import ./commands { Folder, expect_check, expect_times, with_group }
import ./samples { performers }

test "a guest in an artist's name is split off" {
  credit = each(
    "A B feat. C D",
    "A B (Ft. C D)",
    "A  B featuring C D",
    "A B [FEAT. C D]",
    "A B(feat.C D)",
    "A B ( feat. C D )",
    "A B\u{a0}feat.\u{a0}C\u{a0} D;\u{a0}",
  )

  expect names(credit) == ["A B", "C D"]
  name = each("Little Feat", "Was (Not Was)", "Earth, Wind & Fire", "Left.Right", "Sunn O)))")
  expect names(name) == [name]
}

test "the bracket around guests is no part of their names" {
  expect names(each("A (feat. B; C)", "A (feat. B ft. C)", "A (feat. B); C", "A (feat. B) C"))
    == ["A", "B", "C"]
  expect names("É (feat. The (International) Noise)") == ["É", "The (International) Noise"]
}

test "a remark beside the guests isn't an artist, and hides nobody" {
  credit = each("A (feat. B) (Live)", "A (feat. B) - Live", "A (Live feat. B)", "A (feat. B).")
  expect names(credit) == ["A", "B"]
}

test "what joins guests to a name is no part of either" {
  expect names(each("A, feat. B", "A,feat. B", "A - featuring: B")) == ["A", "B"]
  expect names("A (feat. B) & C") == ["A", "B", "C"]
  expect names("A (feat. B), (hed) p.e.") == ["A", "B", "(hed) p.e."]
}

test "a sign that touches the guest word or its bracket is dropped" {
  sign = each("/", "&", "+")
  expect names("D+{sign}{each("feat. B", "[ft. B]")}") == ["D+", "B"]
  expect names("A {each("feat.", "featuring")}{sign} B") == ["A", "B"]
  expect names("A (feat. B){sign}(ft. C{sign}ft./D){sign}E{sign}ft. F")
    == ["A", "B", "C", "D", "E", "F"]
}

test "a sign or an X that joins nothing stays in its name" {
  expect names(each("D+ feat. B", "D+ (feat. B)", "D+,feat. B")) == ["D+", "B"]
  name = each("+44", "&ME", "X", "X & Cy", "Xavier Rudd")
  expect names("A (feat. B) {name}") == ["A", "B", name]
  expect names("A ft.{name}") == ["A", name]
}

// Most of these have punctuation or words of their own that could be taken for part of the credit.
table Performer       | written: Str {
  plain               | "Ann Reed"
  listed              | "Earth, Wind & Fire"
  ends_in_bracket     | "Was (Not Was)"
  starts_with_bracket | "(hed) p.e."
  marks               | "!!!"
  signs               | "+/-"
  ampersand           | "&ME"
  andy                | "Andy Holland"
  feat                | "Little Feat"
  slash               | "AC/DC"
  x                   | "X"
  ends_in_x           | "Lil Nas X"
  starts_with_x       | "X Ambassadors"
  starts_with_with    | "With Confidence"
}

type Performers = List<Performer> where 1 <= it.size <= 2

// Writes these acts in one of the ways that a library might. The seed chooses which.
fn credit_of(leads: Str, guests: Str, partner: Str?, seed: Int) -> Text {
  var rng = random.new(seed)
  word = pick(edit rng, ["feat. ", "Ft.", "FEATURING ", "featuring: ", "feat.: "])
  sign = pick(edit rng, ["/", "&", "+"])
  if partner is none and rng.below(3) == 0 {
    link = pick(edit rng, [" ", ", ", ",", "; ", " - ", " – ", " / ", sign, " {sign}", ", {sign}"])
    return "{leads}{link}{word}{guests}"
  }

  inside = "{pick(edit rng, ["", " ", "Live ", "Club Mix, ", "Live{sign}"])}{word}{guests}"
  bracket =
    pick(edit rng, ["", " ", ", ", sign, " {sign}"]) + pick(edit rng, ["({inside})", "[{inside}]"])
  remark = pick(edit rng, ["", " (Live)", "[Edit]", " (Live (2011)) [Edit]"])
  ending = if partner is some(name) {
    joiner = pick(edit rng, joiners.in_joint_name)
    pick(edit rng, [
      "; ",
      ", And ",
      " ft. ",
      sign,
      joiner,
      joiner.upper_ascii(),
      joiner.trim_start(),
    ]) + name
  } else {
    pick(edit rng, ["", ".", " - Live", " – Radio Edit"])
  }

  "{leads}{bracket}{remark}{ending}"
}

fn pick(edit rng: random.Rng, choices: List<Text>) -> Text { choices[rng.below(choices.size)] }

test "a credit gives the acts that it was written for, and no others" (
  leads: Performers,
  guests: Performers,
  partner: Performer?,
  seed: Int,
) {
  (lead_names, guest_names) = (leads.map(act => act.written), guests.map(act => act.written))
  credit = credit_of(lead_names.join("; "), guest_names.join("; "), partner?.written, seed)
  var expected = lead_names + guest_names
  if partner is some(act) { expected.push(act.written) }
  expect names(credit) == expected.map(name => "{name}")
}

test "whatever joins two names can follow bracketed guests, and leaves any name whole" {
  joiner = each(joiners.in_joint_name + ["/", "&", "+"])
  for guests in ["(feat. B)", "[ft. B]"] {
    for act in Performer.all {
      expect names("A {guests}{joiner}{act.written}") == ["A", "B", act.written]
    }
  }
}

test "any cell gives tidy names" (cell: Text) {
  expect names(cell).all(name => not name.is_empty() and name == tidy(name) and not name.has(';'))
}

test "brackets and guest words in any order lose no guest" (seed: Int) {
  var rng = random.new(seed)
  jumble = List.filled_by(rng.below(12), _ => pick(edit rng, [
    "(", ")", "[", "]", " ", ";", ",", "-", "&", "É", "ft.",
  ]))
  expect names("{jumble.join("")} feat. Bo").last() == "Bo"
}

// Part of a title that names nobody, though it may look as if it does.
fn filler(edit rng: random.Rng) -> Text {
  pick(edit rng, [
    "", " (Live)", "[Edit]", " (Live (2011))", " Six Ft. Under", " feat. Bo", " (Soft. Mix)",
    " (12ft. Wall)", " (Kräft. Mix)", " (Little Feat)", " (with Bo)", " & Bo", " :)",
  ])
}

type GuestLists = List<Performers> where it.size <= 2

test "a title gives the guests in its brackets, and nobody else" (lists: GuestLists, seed: Int) {
  var rng = random.new(seed), title = "Neon", expected: List<Text> = ["Kit"]
  for index, guests in lists {
    remark = pick(edit rng, ["", " ", "Live ", "Live\u{a0}", "Live/", "Mix,", "Live (2011) "])
    word = pick(edit rng, ["feat. ", "Ft.", "FEATURING ", "featuring: "])
    list = guests.map(act => act.written).join(pick(edit rng, ["; ", " ft. "]))
    (opening, closing) = [(" (", ")"), ("[", "]"), (" [Mix (", ") Edit]")][rng.below(3)]
    title.add("{filler(edit rng)}{opening}{remark}{word}{list}")
    is_left_open = index == lists.size - 1 and rng.below(3) == 0
    if not is_left_open { title.add("{closing}{filler(edit rng)}") }
    for act in guests { _ = expected.push_unique(act.written) }
  }

  expect performers("t,\"{title}\",Kit,,3:00,,") == expected
}

test "a title's bracket is closed by the other kind only if its own never comes" {
  expect performers("t,Neon [feat. Sunn O)))],Kit,,3:00,,") == ["Kit", "Sunn O)))"]
  title = each("Neon (feat. Bo]", "Neon [feat. Bo) - Live")
  expect performers("t,{title},Kit,,3:00,,") == ["Kit", "Bo"]
}

test "a credit's bracket, or a remark's after it, is closed by either kind" {
  expect names("A [feat. B) C]") == ["A", "B", "C]"]
  expect names("A (feat. B) [Live) C]") == ["A", "B", "C]"]
}

test "text in an outer bracket after guests is a name in a credit, but not in a title" {
  expect names("A [Mix (feat. B) C] D") == ["A", "B", "C", "D"]
  expect guest_lists("A [Mix (feat. B) C] D") == ["feat. B"]
}

test "a title's guest word isn't the end of a longer word, however that's typed" {
  expect performers("t,Neon (Kra\u{308}ft. Mix),Kit,,3:00,,") == ["Kit"]
}

test "any title's guest lists start with a guest word" (title: Text) {
  expect guest_lists("({title}").all(list => guest_word_size(list) is not none)
}

test "a guest in a title's brackets appears, and the rest of a title names nobody" with scenarios {
  tracks: [Str] = [
    "sea,Open Sea,Ann Reed,,4:00,,",
    "neon,Neon (feat. Ann Reed),Kit Vale,,3:00,,",
    "six,Six Ft. Under (Live),Otto Fenn,,3:00,,",
    "ten,Ten Ft. Under (Live),Mara Osei,,3:00,,",
  ]
  log: [Str] = ["Coast,2027-01-11 06:10,sea", ",,neon", ",,six", ",,ten"]
  stdout = """
    Artist too soon: Ann Reed back after 4m (the rule is 1h)
      Coast  Mon 2027-01-11 06:10:00  week.csv:2  Ann Reed - Open Sea
      Coast  Mon 2027-01-11 06:14:00  week.csv:3  Kit Vale - Neon (feat. Ann Reed)

    1 finding in 4 plays.

    """
  with_group(Folder { tracks }, log, () => expect_check(1, stdout))
}

test "a title's guests may follow a remark, and are listed or joined as in any cell"
    with scenarios {
  title = "Neon [Edit FT. Ida Moss{each(";", " &")} Bo Lund] (Live)"
  tracks: [Str] = ["neon,{title},Kit Vale,,3:00,,", "sea,Open Sea,The Tides,,4:00,,"]
  log: [Str] = ["Coast,2027-01-11 06:10,neon", ",,sea"]
  stdout = """
    Artist too soon: Bo Lund back after 3m (the rule is 1h)
      Coast  Mon 2027-01-11 06:10:00  week.csv:2  Kit Vale - {title}
      Coast  Mon 2027-01-11 06:13:00  week.csv:3  The Tides - Open Sea

    1 finding in 2 plays.

    """
  members: [Str] = ["The Tides,Ann Reed; Bo Lund"]
  with_group(Folder { tracks, members }, log, () => expect_check(1, stdout))
}

test "an artist who's joined to guests is reported" with scenarios {
  tracks: [Str] = [
    "rain,Late Rain,Otto Fenn,,3:00,,",
    "duel,Duel,Kit Vale (feat. Jun Sato) vs. Otto Fenn,,3:00,,",
    "half,Halfway,Otto Fenn/feat. Jun Sato,,3:00,,",
  ]
  log: [Str] = ["Coast,2027-01-11 06:10,rain", ",,duel", "Coast,2027-01-11 10:10,rain", ",,half"]
  stdout = """
    Artist too soon: Otto Fenn back after 3m (the rule is 1h)
      Coast  Mon 2027-01-11 06:10:00  week.csv:2  Otto Fenn - Late Rain
      Coast  Mon 2027-01-11 06:13:00  week.csv:3  Kit Vale + Jun Sato + Otto Fenn - Duel

    Artist too soon: Otto Fenn back after 3m (the rule is 1h)
      Coast  Mon 2027-01-11 10:10:00  week.csv:4  Otto Fenn - Late Rain
      Coast  Mon 2027-01-11 10:13:00  week.csv:5  Otto Fenn + Jun Sato - Halfway

    2 findings in 4 plays.

    """
  with_group(Folder { tracks }, log, () => expect_check(1, stdout))
}

test "a joiner beside guests isn't printed, unless it's part of a name" with scenarios {
  tracks: [Str] = [
    "a,One,Kit Vale [ft. Jun Sato] X Otto Fenn,,3:00,,",
    "b,Two,Kit Vale,Ida Moss (feat. Jun Sato) with Otto Fenn,3:00,,",
    "c,Three,Kit Vale (feat. Jun Sato)/Otto Fenn,,3:00,,",
    "d,Four,Otto Fenn&(feat. Jun Sato),,3:00,,",
    "e,Five,Lil Nas X feat. Jun Sato,,3:00,,",
    "f,Six,D+ feat. Jun Sato,,3:00,,",
    "g,Seven,Kit Vale (feat. Jun Sato) & X Ambassadors,,3:00,,",
    "h,Eight,AC/DC feat. Jun Sato,,3:00,,",
  ]
  log: [Str] = ["Coast,2027-01-11 06:10,a", ",,b", ",,c", ",,d", ",,e", ",,f", ",,g", ",,h"]
  stdout = """
    Coast  Mon 2027-01-11 06:10:00  week.csv:2  Kit Vale + Jun Sato + Otto Fenn - One
    Coast  Mon 2027-01-11 06:13:00  week.csv:3  Kit Vale feat. Ida Moss + Jun Sato + Otto Fenn - Two
    Coast  Mon 2027-01-11 06:16:00  week.csv:4  Kit Vale + Jun Sato + Otto Fenn - Three
    Coast  Mon 2027-01-11 06:19:00  week.csv:5  Otto Fenn + Jun Sato - Four
    Coast  Mon 2027-01-11 06:22:00  week.csv:6  Lil Nas X + Jun Sato - Five
    Coast  Mon 2027-01-11 06:25:00  week.csv:7  D+ + Jun Sato - Six
    Coast  Mon 2027-01-11 06:28:00  week.csv:8  Kit Vale + Jun Sato + X Ambassadors - Seven
    Coast  Mon 2027-01-11 06:31:00  week.csv:9  AC/DC + Jun Sato - Eight

    """
  with_group(Folder { tracks }, log, () => expect_times(stdout))
}

test "remarks and joiners are left out of a printed credit, and a name's own signs aren't"
    with scenarios {
  tracks: [Str] = [
    "a,One,Kit Vale (Live feat. Jun Sato) [Edit] - 2011,,3:00,,",
    "b,Two,Kit Vale ft.+44,,3:00,,",
    "c,Three,Kit Vale ft./Jun Sato,,3:00,,",
    `d,Four,"Kit Vale (feat. Jun Sato), X Ambassadors",,3:00,,`,
    "e,Five,Kit Vale (feat. Jun Sato) (Live) vs. Otto Fenn,,3:00,,",
    "f,Six,Kit Vale (feat. Jun Sato) X & Otto Fenn,,3:00,,",
    `g,Seven,"Kit Vale (feat. Jun Sato), and Otto Fenn",,3:00,,`,
    "h,Eight,Kit Vale and featuring Jun Sato,,3:00,,",
  ]
  log: [Str] = ["Coast,2027-01-11 06:10,a", ",,b", ",,c", ",,d", ",,e", ",,f", ",,g", ",,h"]
  stdout = """
    Coast  Mon 2027-01-11 06:10:00  week.csv:2  Kit Vale + Jun Sato - One
    Coast  Mon 2027-01-11 06:13:00  week.csv:3  Kit Vale + +44 - Two
    Coast  Mon 2027-01-11 06:16:00  week.csv:4  Kit Vale + Jun Sato - Three
    Coast  Mon 2027-01-11 06:19:00  week.csv:5  Kit Vale + Jun Sato + X Ambassadors - Four
    Coast  Mon 2027-01-11 06:22:00  week.csv:6  Kit Vale + Jun Sato + Otto Fenn - Five
    Coast  Mon 2027-01-11 06:25:00  week.csv:7  Kit Vale + Jun Sato + X & Otto Fenn - Six
    Coast  Mon 2027-01-11 06:28:00  week.csv:8  Kit Vale + Jun Sato + Otto Fenn - Seven
    Coast  Mon 2027-01-11 06:31:00  week.csv:9  Kit Vale + Jun Sato - Eight

    """
  with_group(Folder { tracks }, log, () => expect_times(stdout))
}
