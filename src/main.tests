// These tests run the real main on a simulated network, disk and clock. Each begins just after
// 09:00 UTC on 2027-03-01.
import codec
import sha256
import tasks
import server/scenarios {
  becomes_true, checkpoint, count_writes_containing, kill, move_clock, power_loss, send_sigterm,
  set_disk_fault, start, start_command, udp_connect_to, wait, write_bytes,
}

with scenarios

const desk_key = "the desk's secret key"
const publisher_key = "the publishers' secret key"
const both_keys: List<Str> = ["DESK_KEY={desk_key}", "PUBLISHER_KEY={publisher_key}"]
const flags = "--listen 127.0.0.1:8090 --data data --regions uk,us,jp"

// The first two are later on the day that a test begins, and no test's clock reaches the others.
const noon = "2027-03-01T12:00:00.000Z"
const evening = "2027-03-01T18:00:00.000Z"
const far_nine = "2099-03-01T09:00:00.000Z"
const far_noon = "2099-03-01T12:00:00.000Z"
const far_later = "2099-03-02T12:00:00.000Z"

fn with_server(scene: fn()) {
  scenarios.run(main, settings: both_keys + flags.words().list(), scene)
}

// For a scene that starts the server itself.
fn with_keys(scene: fn()) {
  scenarios.run(main, autostart: false, settings: both_keys, scene)
}

// For a scene that changes `--regions`.
fn with_regions(regions: Str, scene: fn()) {
  with_keys(() => {
    _ = start_with(regions)
    scene()
  })
}

// Returns the warnings that it logs about regions.
fn start_with(regions: Str) -> List<Text> {
  since = checkpoint()
  _ = start_command(flags.replace("uk,us,jp", regions))
  wait(1s)
  since.log_lines().filter(line => line.contains("--regions"))
}

fn restart_with(regions: Str) -> List<Text> {
  power_loss()
  start_with(regions)
}

fn signature(key: Str, message: Str) -> Text { codec.hex(sha256.hmac(key, message).to_send()) }

// Sends a datagram, and returns the one that comes back, or "" if none does.
fn exchange(client: Str, datagram: Str) -> Text {
  udp_connect_to(client, 8090)
  write_bytes(client, datagram, 10s).bytes().utf8_lossy()
}

// Sends a request, and returns the reply without its signature and tag, or "" if none comes.
fn send(client: Str, key: Str, request: Str) -> Text {
  request_signature = signature(key, "t1 {request}")
  datagram = exchange(client, "{request_signature} t1 {request}")
  if datagram.is_empty() { return "" }
  (reply_signature, rest) = datagram.cut(' ')
  reply = rest else panic("the reply has no signature")
  expect reply_signature == signature(key, "{request_signature} {reply}")
  expect reply.starts_with("t1 ") and reply.ends_with("\n")
  reply[3..].trim_end()
}

fn ask(question: Str) -> Text { send("publisher", publisher_key, "ASK {question}") }

fn run(proposal: Str) -> Text { send("publisher", publisher_key, "RUN {proposal}") }

fn recalled(words: Str) -> Text { send("desk", desk_key, "RECALL {words}") }

fn listing(lines: [Text]) -> Text { "RUNS\n{lines.join("\n")}" }

fn instruct(lines: [Str]) -> Text { send("desk", desk_key, "DESK\n{lines.join("\n")}") }

fn given(lines: [Str]) { expect instruct(lines) == "SAVED" }

// ## Filing

test "an item is unknown until it's filed, and stays filed through a power failure" {
  with_server(() => {
    expect ask("story uk post") == "UNKNOWN"
    given(["1 FILE story lead body"])
    expect ask("story uk post") == "CLEAR story@1"

    power_loss()
    start([])
    expect ask("story uk post") == "CLEAR story@1"
  })
}

test "the latest revision is the one with the highest number, whenever it arrived" {
  with_server(() => {
    given(["10 FILE story lead body", "11 FILE story-2 lead"])
    given(["9 FILE story lead"])
    expect ask("story uk post") == "CLEAR story@10"
    expect ask("story@9 uk post") == "CLEAR story@9"
    expect ask("story@11 uk post") == "UNKNOWN"
  })
}

test "a repeat is confirmed again, but a number that's reused saves nothing of its datagram" {
  with_server(() => {
    given(["1 FILE story lead"])
    given(["1 FILE story lead"])
    expect instruct(["2 FILE alert lead", "1 FILE story body"]) == "REFUSED conflict line 3"
    expect ask("alert uk post") == "UNKNOWN"
  })
}

test "a datagram may repeat one of its own instructions, but not contradict it" {
  with_server(() => {
    expect instruct(["1 FILE story lead", "1 FILE story body"]) == "REFUSED conflict line 3"
    expect ask("story uk post") == "UNKNOWN"
    given(["1 FILE story lead", "1 FILE story lead", "2 WITHDRAW story * *"])
    expect ask("story uk post") == "CUT story@1 lead=withdrawn"
  })
}

// ## Embargoes

test "an embargo holds an item until its time" {
  with_server(() => {
    given(["1 FILE report summary figures", "2 EMBARGO report * * 2027-03-01T13:00:00+01:00"])
    move_clock(2h + 59m)
    expect ask("report uk post") == "WAIT report@1 {noon} summary={noon} figures={noon}"
    wait(1m)
    expect ask("report uk post") == "CLEAR report@1"
  })
}

test "only the embargoed paragraphs are listed, and the item waits for the last of them" {
  with_server(() => {
    given([
      "1 EMBARGO report/figures * * {evening}",
      "2 EMBARGO report/quote * * {noon}",
      "3 EMBARGO report/summary * * 2027-03-01T08:00:00Z",
      "4 FILE report summary figures quote notes",
    ])
    expect ask("report uk post") == "WAIT report@4 {evening} figures={evening} quote={noon}"
  })
}

test "a lift frees only its own region and outlet" {
  with_server(() => {
    given(["1 FILE report p", "2 EMBARGO report * * {noon}"])
    given(["3 LIFT report uk *", "4 LIFT report us times"])
    for audience in ["uk post", "uk times", "us times"] {
      expect ask("report {audience}") == "CLEAR report@1"
    }

    for audience in ["us post", "jp post", "jp times"] {
      expect ask("report {audience}") == "WAIT report@1 {noon} p={noon}"
    }
  })
}

// An item's rulings are found another way once it has more than three.
test "the newest ruling that reaches an outlet counts, whether its item has three or four" {
  with_server(() => {
    given([
      "16030 FILE rates p",
      "16031 LIFT rates uk post",
      "16032 EMBARGO rates * * {far_noon}",
      "16033 LIFT rates * times",
    ])
    has_fourth = each(false, true)
    if has_fourth { given(["16034 EMBARGO rates us * {far_later}"]) }
    expect ask("rates uk post") == "WAIT rates@16030 {far_noon} p={far_noon}"
    expect ask("rates uk times") == "CLEAR rates@16030"
    expect ask("rates us times")
      == if has_fourth { "WAIT rates@16030 {far_later} p={far_later}" } else { "CLEAR rates@16030" }

    given(["16035 CANCEL rates 16032"])
    kill()
    start([])
    expect ask("rates uk post") == "CLEAR rates@16030"
  })
}

test "a time is kept to the microsecond, and is given in UTC" {
  with_server(() => {
    (early, late) = ("2099-03-01T12:00:00.250Z", "2099-03-01T12:00:00.250001Z")
    given([
      "16040 FILE gdp p q",
      "16041 EMBARGO gdp/p * * 2099-03-01T17:30:00.25+05:30",
      "16042 EMBARGO gdp/q * * {late}",
    ])
    expect ask("gdp uk post") == "WAIT gdp@16040 {late} p={early} q={late}"
  })
}

test "a delayed or repeated lift doesn't undo a newer embargo, nor an embargo a newer lift" {
  with_server(() => {
    given(["1 FILE report p", "4 EMBARGO report * * {evening}", "5 LIFT report us *"])
    for _ in 0..2 {
      given(["3 LIFT report uk *"])
      given(["2 EMBARGO report us * {noon}"])
      expect ask("report uk post") == "WAIT report@1 {evening} p={evening}"
      expect ask("report us post") == "CLEAR report@1"
    }
  })
}

test "a ruling can't have the number of another instruction about its item" {
  with_server(() => {
    given(["1 FILE report p", "2 EMBARGO report * * {noon}"])
    for line in ["1 LIFT report * *", "2 LIFT report * *", "2 FILE report p"] {
      expect instruct([line]) == "REFUSED conflict line 2"
    }
  })
}

// ## Sources

test "an embargo reaches just the paragraphs that draw on it, however indirectly" {
  with_server(() => {
    given(["1 FILE report summary figures", "2 EMBARGO report/figures * * {noon}"])
    given(["3 FILE alert lead=report@1/figures context=report@1/summary"])
    given(["4 FILE story lead=alert@3/lead context=alert@3/context quote"])
    given(["5 FILE caption text=story@4/context,story@4/quote"])
    expect ask("story uk post") == "WAIT story@4 {noon} lead={noon}"
    expect ask("caption uk post") == "CLEAR caption@5"

    given(["6 LIFT report/figures uk *"])
    expect ask("story uk post") == "CLEAR story@4"
    expect ask("story us post") == "WAIT story@4 {noon} lead={noon}"
  })
}

test "a paragraph waits for the last of its sources, and lifting its own embargo lifts none of theirs" {
  with_server(() => {
    given(["1 FILE report p", "2 EMBARGO report * * {evening}"])
    given(["3 FILE speech p", "4 EMBARGO speech * * {noon}"])
    given(["5 FILE story p=report@1/p,speech@3/p", "6 LIFT story * *"])
    expect ask("story uk post") == "WAIT story@5 {evening} p={evening}"
    given(["7 LIFT report * *"])
    expect ask("story uk post") == "WAIT story@5 {noon} p={noon}"
  })
}

test "a paragraph whose source hasn't arrived has to be removed" {
  with_server(() => {
    given(["2 FILE story a=report@1/summary b=report@1/typo c"])
    expect ask("story uk post") == "CUT story@2 a=missing b=missing"
    given(["1 FILE report summary"])
    expect ask("story uk post") == "CUT story@2 b=missing"
  })
}

test "a revision that drops a source is free of it, but copies of the old text aren't" {
  with_server(() => {
    given(["1 FILE report p", "2 EMBARGO report * * {noon}"])
    given(["3 FILE alert lead=report@1/p", "4 FILE story lead=alert@3/lead"])
    given(["5 FILE alert lead"])
    expect ask("alert uk post") == "CLEAR alert@5"
    expect ask("alert@3 uk post") == "WAIT alert@3 {noon} lead={noon}"
    expect ask("story uk post") == "WAIT story@4 {noon} lead={noon}"
  })
}

// ## Withdrawals

test "a withdrawal cuts what draws on it, in its own region, until it's restored" {
  with_server(() => {
    given(["1 FILE report quote figures", "2 EMBARGO report/figures * * {noon}"])
    given(["3 FILE story a=report@1/quote b=report@1/figures c"])
    given(["4 WITHDRAW report/quote uk *"])
    expect ask("story uk post") == "CUT story@3 a=withdrawn b={noon}"
    expect ask("story us post") == "WAIT story@3 {noon} b={noon}"

    given(["5 RESTORE report/quote * *"])
    given(["4 WITHDRAW report/quote uk *"])
    expect ask("story uk post") == "WAIT story@3 {noon} b={noon}"
  })
}

test "a withdrawal outlasts a lift, a new revision, an older restoration and any wait" {
  with_server(() => {
    given(["1 FILE report p", "3 WITHDRAW report * *"])
    given(["4 LIFT report * *", "5 FILE report p q", "2 RESTORE report * *"])
    move_clock(24h * 3650)
    expect ask("report uk post") == "CUT report@5 p=withdrawn q=withdrawn"
  })
}

// ## A paragraph's own hold

test "a paragraph's own embargo outlasts a shorter one, or a lift, on its whole item" {
  with_server(() => {
    given([
      "1 FILE jobs summary table",
      "2 EMBARGO jobs/table * * {far_noon}",
      "3 EMBARGO jobs * * {far_nine}",
      "4 FILE story lead=jobs@1/summary chart=jobs@1/table",
    ])
    expect ask("story uk post") == "WAIT story@4 {far_noon} lead={far_nine} chart={far_noon}"

    given(["5 LIFT jobs uk *"])
    expect ask("story uk post") == "WAIT story@4 {far_noon} chart={far_noon}"

    given(["6 LIFT jobs/table * *"])
    expect ask("story uk post") == "CLEAR story@4"
    expect ask("story us post") == "WAIT story@4 {far_nine} lead={far_nine}"
  })
}

test "a paragraph's own withdrawal outlasts the restoration of its whole item" {
  with_server(() => {
    given([
      "10 FILE trial lead name",
      "11 WITHDRAW trial/name uk *",
      "12 WITHDRAW trial * *",
      "13 RESTORE trial * *",
    ])
    expect ask("trial uk post") == "CUT trial@10 name=withdrawn"
    expect ask("trial us post") == "CLEAR trial@10"

    given(["14 RESTORE trial/name * *"])
    expect ask("trial uk post") == "CLEAR trial@10"
  })
}

test "a newer embargo on an item holds a lifted paragraph, and doesn't shorten a delayed one's" {
  with_server(() => {
    given(["20 FILE poll top detail", "22 LIFT poll/top * *", "23 EMBARGO poll * * {far_nine}"])
    given(["21 EMBARGO poll/detail * * {far_noon}"])
    expect ask("poll uk post") == "WAIT poll@20 {far_noon} top={far_nine} detail={far_noon}"
  })
}

test "an item's newer embargo can lengthen a paragraph's, which is left when the item's is lifted" {
  with_server(() => {
    given(["1 FILE report p", "2 EMBARGO report/p * * {noon}", "3 EMBARGO report * * {evening}"])
    expect ask("report uk post") == "WAIT report@1 {evening} p={evening}"
    given(["4 LIFT report * *"])
    expect ask("report uk post") == "WAIT report@1 {noon} p={noon}"
  })
}

// ## Corrections

test "a correction cuts what used the old text, until that's filed again from the new" {
  with_server(() => {
    given(["1 FILE report summary figures", "2 FILE story a=report@1/summary b=report@1/figures"])
    given(["3 CORRECT report/figures", "4 FILE report summary figures"])
    expect ask("report uk post") == "CLEAR report@4"
    expect ask("report@1 uk post") == "CUT report@1 figures=corrected"
    expect ask("story uk post") == "CUT story@2 b=corrected"

    given(["5 RESTORE report * *", "6 LIFT report * *"])
    expect ask("story uk post") == "CUT story@2 b=corrected"

    given(["7 FILE story a=report@1/summary b=report@4/figures"])
    given(["3 CORRECT report/figures"])
    expect ask("story uk post") == "CLEAR story@7"
  })
}

test "a correction also covers an older revision that arrives after it" {
  with_server(() => {
    expect instruct(["4 CORRECT report"]) == "SAVED unfiled 2"
    given(["3 FILE report p q"])
    given(["2 CORRECT report"])
    expect ask("report uk post") == "CUT report@3 p=corrected q=corrected"
  })
}

test "corrected text is still under its embargo" {
  with_server(() => {
    given(["1 FILE report p", "2 EMBARGO report/p * * {noon}"])
    given(["3 CORRECT report/p", "4 FILE report p"])
    expect ask("report uk post") == "WAIT report@4 {noon} p={noon}"
  })
}

test "a paragraph with several sources is given the reason of the one that stops it" {
  with_server(() => {
    given(["1 FILE report free pulled wrong", "2 WITHDRAW report/pulled * *"])
    given(["3 CORRECT report/wrong"])
    cite = each("report@1/free,report@1/#", "report@1/#,report@1/free")
    paragraphs = ["pulled", "wrong", "typo"].map(name => "{name}={cite.replace("#", name)}")
    given(["4 FILE story {paragraphs.join(" ")}"])
    expect ask("story uk post") == "CUT story@4 pulled=withdrawn wrong=corrected typo=missing"
  })
}

// ## Rulings that name nothing on file

test "a misspelt ruling is saved and reported, and a repeat is judged afresh" {
  with_server(() => {
    given(["10 FILE trial lead name"])
    lines: List<Str> = [
      "30 WITHDRAW trail * *",
      "31 WITHDRAW trial/lead jp *",
      "32 CORRECT trial/nmae",
    ]
    expect instruct(lines) == "SAVED unfiled 2 4"
    power_loss()
    start([])
    expect ask("trial jp post") == "CUT trial@10 lead=withdrawn"

    given(["33 FILE trail lead"])
    expect ask("trail uk post") == "CUT trail@33 lead=withdrawn"
    expect instruct(lines) == "SAVED unfiled 4"
  })
}

test "a subject may be filed later in the datagram, or only in an older revision" {
  with_server(() => {
    given([
      "41 EMBARGO cup/score * * {far_nine}",
      "40 FILE cup lead score",
      "42 FILE cup lead",
      "43 CORRECT cup/score",
    ])
  })
}

test "every kind of ruling is reported, and neither a ruling nor a source puts a name on file" {
  with_server(() => {
    given(["2 FILE report p=alert@1/q,report@1/q", "3 FILE report-2 q"])
    subject = each("alert", "alert/q", "report/q", "repor")
    expect instruct([
      "4 EMBARGO {subject} * * {noon}",
      "5 LIFT {subject} uk *",
      "6 WITHDRAW {subject} * post",
      "7 FILE story p",
      "8 RESTORE {subject} * *",
      "9 CORRECT {subject}",
      "9 CORRECT {subject}",
    ]) == "SAVED unfiled 2 3 4 6 7 8"
  })
}

test "a ruling that races with its item may be reported, and holds either way" {
  with_server(() => {
    (reply, _) = simulate(only: [], () => {
      tasks.all(
        () => send("first", desk_key, "DESK\n2 WITHDRAW report * *\n3 CORRECT report/typo"),
        () => {
          given(["1 FILE report p"])
          given(["4 EMBARGO report/p * * {noon}"])
        },
      )
    })

    expect reply == "SAVED unfiled 2 3" or reply == "SAVED unfiled 3"
    expect ask("report uk post") == "CUT report@1 p=withdrawn"
  })
}

// ## Runs

fn file_court_story() {
  given([
    "50 FILE court verdict name",
    "51 FILE wrap lead=court@50/verdict who=court@50/name quote",
    "52 FILE photo caption=wrap@51/who",
  ])
}

test "a RUN gets ASK's answer for the paragraphs that it keeps, afresh each time" {
  with_server(() => {
    file_court_story()
    expect run("wrap@51 uk post") == "CLEAR wrap@51"
    given(["53 WITHDRAW court/name uk *"])
    expect run("wrap@51 uk post") == "CUT wrap@51 who=withdrawn"
    expect run("wrap@51 uk post WITHOUT who") == "CLEAR wrap@51"
    expect send("desk", desk_key, "RUN wrap@51 us post") == "CLEAR wrap@51"

    given(["54 EMBARGO court/verdict * * {noon}"])
    expect run("wrap@51 uk post WITHOUT who") == "WAIT wrap@51 {noon} lead={noon}"
    expect run("wrap@51 uk post WITHOUT who lead") == "CLEAR wrap@51"
    expect ask("wrap uk post") == "CUT wrap@51 lead={noon} who=withdrawn"
  })
}

test "a RUN has to name a revision that's on file and a region, and any WITHOUT needs a name" {
  with_server(() => {
    file_court_story()
    expect run("wrap uk post") == "REFUSED syntax line 1"
    expect run("wrap@99 uk post") == "UNKNOWN"
    expect run("wrap@51 fr post") == "REFUSED region line 1"
    expect run("wrap@51 uk post WITHOUT") == "REFUSED syntax line 1"
  })
}

test "a RUN can't leave out a paragraph that its revision lacks, one twice, or all of them" {
  with_server(() => {
    file_court_story()
    given(["53 WITHDRAW court uk *", "100 FILE wrap lead who"])

    // The withdrawal would stop it in the uk, and nothing would in the us.
    region = each("uk", "us")
    for names in ["quote", "who who", "who quote", "who lead", "who who lead"] {
      expect run("wrap@100 {region} post WITHOUT {names}") == "REFUSED paragraphs line 1"
      expect run("wrap@99 {region} post WITHOUT {names}") == "UNKNOWN"
    }

    expect run("photo@52 {region} post WITHOUT caption") == "REFUSED paragraphs line 1"
  })
}

test "a RUN isn't cleared if a ruling that stops it is saved first, though that's not yet on disk" {
  with_server(() => {
    given(["1 FILE report p", "3 FILE report p=report@1/p", "4 FILE story p=report@3/p q"])
    is_repeat = each(false, true)
    if is_repeat { expect run("story@4 uk post") == "CLEAR story@4" }
    (ruling, without, answer) = each(
      ("5 WITHDRAW report/p uk *", "", "CUT story@4 p=withdrawn"),
      ("5 EMBARGO story * post {noon}", " WITHOUT p", "WAIT story@4 {noon} q={noon}"),
      ("2 CORRECT report", "", "CUT story@4 p=corrected"),
      ("5 WITHDRAW report/p us *", "", "CLEAR story@4"),
      ("5 WITHDRAW report/p uk *", " WITHOUT p", "CLEAR story@4"),
    )
    set_disk_fault(:slow(1s))
    tasks.all(
      () => given([ruling]),
      () => {
        wait(100ms)
        expect run("story@4 uk post{without}") == answer
      },
    )
  })
}

test "a repeated RUN isn't cleared if a withdrawal is saved while it's under way" {
  with_server(() => {
    given(["1 FILE blog a b"])
    expect run("blog@1 uk post") == "CLEAR blog@1"
    set_disk_fault(:slow(1s))
    tasks.all(
      () => given(["2 WITHDRAW blog/b * *"]),
      () => {
        wait(100ms)
        expect run("blog@1 uk post") == "CUT blog@1 b=withdrawn"
      },
    )

    expect recalled("blog") == listing(["blog@1 uk post b=withdrawn"])
  })
}

test "when there's no room, only a RUN with something new to record gets RETRY" {
  with_server(() => {
    given(["1 FILE story a b c"])
    expect run("story@1 uk post WITHOUT a b") == "CLEAR story@1"
    expect run("story@1 uk post WITHOUT a c") == "CLEAR story@1"
    scenarios.main_host().edit_disk(disk => { disk.free_bytes = 0 })
    for proposal in ["us post", "uk post", "uk post WITHOUT b c"] {
      expect run("story@1 {proposal}") == "RETRY"
    }

    expect run("story@1 uk post WITHOUT a") == "CLEAR story@1"
    given(["2 WITHDRAW story/a * *"])
    expect run("story@1 us post") == "CUT story@1 a=withdrawn"
    expect recalled("story") == "RUNS"
  })
}

test "a repeated RUN is answered even when nothing at all can be saved" {
  with_server(() => {
    given(["1 FILE story a b"])
    expect run("story@1 uk post") == "CLEAR story@1"
    set_disk_fault(:full)
    for _ in 0..3 {
      expect run("story@1 uk post") == "CLEAR story@1"
      expect run("story@1 us post") == "RETRY"
      expect run("story@1 uk post WITHOUT a") == "CLEAR story@1"
      expect instruct(["2 WITHDRAW story * *"]) == "RETRY"
    }
  })
}

// ## Recalls

// The post runs the story in two regions, in one of them twice, and the times runs the photo.
fn run_court_story() {
  file_court_story()
  for audience in ["us post", "uk post", "uk post"] {
    expect run("wrap@51 {audience}") == "CLEAR wrap@51"
  }

  expect run("photo@52 uk times") == "CLEAR photo@52"
}

// The list once the court's `name` has been withdrawn in the uk.
const name_withdrawn: List<Text> = [
  "photo@52 uk times caption=withdrawn",
  "wrap@51 uk post who=withdrawn",
]

test "a RECALL lists each run that a withdrawal reaches, once, however indirectly it's reached" {
  with_server(() => {
    run_court_story()
    expect recalled("court") == "RUNS"
    given(["53 WITHDRAW court/name uk *"])
    expect recalled("court") == listing(name_withdrawn)
  })
}

test "a RECALL's subject may be anywhere along a chain, and is hit only if it's restricted itself" {
  with_server(() => {
    run_court_story()
    given(["53 WITHDRAW court/name uk *"])
    expect recalled("wrap/who") == listing(name_withdrawn)
    expect recalled("photo") == listing(name_withdrawn[..1])
    expect recalled("court/verdict") == "RUNS"
  })
}

test "an ASK records no run" {
  with_server(() => {
    run_court_story()
    expect ask("wrap uk herald") == "CLEAR wrap@51"
    given(["53 WITHDRAW court/name uk *"])
    expect recalled("court") == listing(name_withdrawn)
  })
}

test "a RUN that's stopped records nothing, and a cut neither adds nor removes what it leaves out" {
  with_server(() => {
    run_court_story()
    given(["53 WITHDRAW court/name uk *"])
    expect run("wrap@51 uk herald") == "CUT wrap@51 who=withdrawn"
    expect run("wrap@51 uk herald WITHOUT who") == "CLEAR wrap@51"
    expect run("wrap@51 uk post WITHOUT who") == "CLEAR wrap@51"
    expect recalled("court") == listing(name_withdrawn)
  })
}

// Stops both of the court's paragraphs, after the herald has run the story without one of them.
fn stop_court_story() {
  run_court_story()
  given(["53 WITHDRAW court/name uk *"])
  expect run("wrap@51 uk herald WITHOUT who") == "CLEAR wrap@51"
  given(["54 EMBARGO court/verdict * * {far_noon}"])
  expect run("wrap@51 uk sun WITHOUT who") == "WAIT wrap@51 {far_noon} lead={far_noon}"
}

const court_stopped: List<Text> = [
  "photo@52 uk times caption=withdrawn",
  "wrap@51 uk herald lead={far_noon}",
  "wrap@51 uk post lead={far_noon} who=withdrawn",
  "wrap@51 us post lead={far_noon}",
]

test "a line has just the paragraphs that ran and that the RECALL's own subject hits" {
  with_server(() => {
    stop_court_story()
    expect recalled("court") == listing(court_stopped)
    expect recalled("court/name") == listing(name_withdrawn)
  })
}

test "the place after AFTER needn't be a run" {
  with_server(() => {
    stop_court_story()
    expect recalled("court AFTER wrap@51 uk mail") == listing(court_stopped[2..])
  })
}

test "runs drop off the list once a lift and a restoration free them" {
  with_server(() => {
    stop_court_story()
    given(["55 LIFT court/verdict * *", "56 RESTORE court/name * *"])
    expect recalled("court") == "RUNS"
  })
}

// Frees the story, and the herald runs the rest of it. Then the name is corrected, and the post
// runs the new revision.
fn correct_court_story() {
  stop_court_story()
  given(["55 LIFT court/verdict * *", "56 RESTORE court/name * *"])
  expect run("wrap@51 uk herald") == "CLEAR wrap@51"
  given([
    "57 CORRECT court/name",
    "58 FILE court verdict name",
    "100 FILE wrap lead=court@58/verdict who=court@58/name",
  ])
  expect run("wrap@100 uk post") == "CLEAR wrap@100"
}

test "a correction hits all that ran the old text and none of the new, after a power failure too" {
  with_server(() => {
    correct_court_story()
    power_loss()
    start([])
    expect recalled("court/name") == listing([
      "photo@52 uk times caption=corrected",
      "wrap@51 uk herald who=corrected",
      "wrap@51 uk post who=corrected",
      "wrap@51 us post who=corrected",
    ])
  })
}

test "a withdrawal for one outlet hits its runs of every revision, and no other outlet's" {
  with_server(() => {
    correct_court_story()
    given(["101 WITHDRAW wrap/lead uk post"])
    expect recalled("wrap/lead")
      == listing(["wrap@51 uk post lead=withdrawn", "wrap@100 uk post lead=withdrawn"])
  })
}

test "a RECALL of an item or a paragraph that isn't on file gets UNKNOWN" {
  with_server(() => {
    run_court_story()
    expect recalled(each("cuort", "court/nmae")) == "UNKNOWN"
  })
}

test "a publisher may not RECALL, whether or not the subject is on file" {
  with_server(() => {
    run_court_story()
    expect send("publisher", publisher_key, "RECALL {each("court", "cuort")}")
      == "REFUSED denied line 1"
  })
}

test "a hit paragraph is given ASK's reason, and drops off when the clock frees the subject" {
  with_server(() => {
    given([
      "1 FILE report p",
      "2 FILE speech p",
      "3 FILE story z=report@1/p,speech@2/p a=report@1/p",
    ])
    expect run("story@3 uk post") == "CLEAR story@3"
    given(["4 WITHDRAW speech * *"])
    expect recalled("report") == "RUNS"

    given(["5 EMBARGO report * * {noon}"])
    expect recalled("report") == listing(["story@3 uk post z=withdrawn a={noon}"])
    move_clock(3h)
    expect recalled("report") == "RUNS"
  })
}

test "a run is listed for the paragraphs that it kept, though a source was filed after its first cut" {
  with_server(() => {
    given(["12499 FILE live7 e1", "12500 FILE live7 e1=live7@12499/e1 e2"])
    given(["13002 FILE recap a=memo@13001/x b"])
    expect run("live7@12500 uk post") == "CLEAR live7@12500"
    expect run("recap@13002 uk post WITHOUT a") == "CLEAR recap@13002"
    given(["13001 FILE memo x=live7@12500/e1"])
    expect run("recap@13002 us times") == "CLEAR recap@13002"
    given(["13003 WITHDRAW live7/e1 * *"])
    lines: List<Text> = ["live7@12500 uk post e1=withdrawn", "recap@13002 us times a=withdrawn"]
    expect recalled("live7") == listing(lines)

    expect run("recap@13002 uk post") == "CUT recap@13002 a=withdrawn"
    power_loss()
    start([])
    expect recalled("live7/e1") == listing(lines)
  })
}

test "a RECALL follows a paragraph that's carried over under a new name, from any place in the list" {
  with_server(() => {
    given([
      "16001 FILE diary a b",
      "16002 FILE diary c=diary@16001/a b=diary@16001/b",
      "16003 FILE column x=diary@16002/c y=diary@16002/b",
    ])
    expect run("diary@16002 uk post") == "CLEAR diary@16002"
    expect run("column@16003 uk post") == "CLEAR column@16003"
    given(["16004 WITHDRAW diary/a * *"])
    lines: List<Text> = ["column@16003 uk post x=withdrawn", "diary@16002 uk post c=withdrawn"]
    expect recalled("diary/a") == listing(lines)
    expect recalled("diary/a AFTER cup@1 jp sun") == listing(lines[1..])
    expect recalled("diary/a AFTER diary@16002 uk post") == "RUNS"
    expect recalled("diary/b") == "RUNS"
  })
}

test "of two reasons, ASK and RECALL give a paragraph's own, or else its first source's" {
  with_server(() => {
    given([
      "16010 FILE leak p q r",
      "16011 FILE splash a=leak@16010/p,leak@16010/q b=leak@16010/q,leak@16010/p c=leak@16010/r d=leak@16010/p",
    ])
    expect run("splash@16011 uk post") == "CLEAR splash@16011"
    given([
      "16012 WITHDRAW leak/p * *",
      "16013 CORRECT leak/q",
      "16014 WITHDRAW leak/r * *",
      "16015 CORRECT leak/r",
      "16016 CORRECT splash/d",
    ])
    reasons = "a=withdrawn b=corrected c=withdrawn d=corrected"
    expect ask("splash uk post") == "CUT splash@16011 {reasons}"
    expect recalled("leak") == listing(["splash@16011 uk post {reasons}"])
  })
}

test "a line keeps its revision's order, and lacks only a paragraph that every RUN left out" {
  with_server(() => {
    notes = List.filled_by(12, i => "n{i + 1}")
    paragraphs = List.filled_by(12, i => "f{i + 1}=tip@16020/p,notes@16021/{notes[i]}")
    given([
      "16020 FILE tip p",
      "16021 FILE notes {notes.join(" ")}",
      "16022 FILE feature {paragraphs.join(" ")}",
    ])
    expect run("feature@16022 uk post WITHOUT f1 f2") == "CLEAR feature@16022"
    expect run("feature@16022 uk post WITHOUT f2 f3") == "CLEAR feature@16022"
    given([
      "16023 EMBARGO tip * * {far_noon}",
      "16024 EMBARGO notes/n11 * * {far_later}",
      "16025 WITHDRAW notes/n12 * *",
    ])
    by_tip = [1, 3, 4, 5, 6, 7, 8, 9, 10].map(n => "f{n}={far_noon}").join(" ")
    by_both = "f11={far_later} f12=withdrawn"
    expect recalled("tip") == listing(["feature@16022 uk post {by_tip} {by_both}"])
    expect recalled("notes") == listing(["feature@16022 uk post {by_both}"])
  })
}

test "runs are sorted by the bytes of each name in turn, and by the revision's number" {
  with_server(() => {
    given(["1 FILE s p", "9 FILE a p=s@1/p", "256 FILE a p=s@1/p", "10 FILE a p=s@1/p"])
    given(["2 FILE a-b p=s@1/p", "2 FILE a0 p=s@1/p", "2 FILE a_ p=s@1/p"])
    sorted: List<Text> = [
      "a@9 jp z", "a@9 uk b", "a@9 uk b-", "a@9 uk b10", "a@9 uk b9", "a@10 jp a", "a@256 jp a",
      "a-b@2 jp a", "a0@2 jp a", "a_@2 jp a",
    ]
    for words in sorted.reversed() { expect run(words).starts_with("CLEAR") }
    given(["2 CORRECT s"])
    expect recalled("s") == listing(sorted.map(words => "{words} p=corrected"))
  })
}

test "the place after AFTER may be in a region that's been dropped, but only if it's a run" {
  with_regions("uk,us,jp,fr", () => {
    given(["1 FILE story p"])
    for audience in ["fr monde", "uk post"] { expect run("story@1 {audience}") == "CLEAR story@1" }
    given(["2 CORRECT story"])

    _ = restart_with("uk,us,jp")
    lines: List<Text> = ["story@1 fr monde p=corrected", "story@1 uk post p=corrected"]
    expect recalled("story") == listing(lines)
    expect recalled("story AFTER story@1 fr monde") == listing(lines[1..])
    expect recalled("story AFTER story@1 fr post") == "REFUSED region line 1"
    expect recalled("story AFTER zebra@1 jp post") == "RUNS"
  })
}

test "of the RUNs that race with a withdrawal, just those that are cleared are on the desk's list" {
  with_server(() => {
    given(["1 FILE report p", "2 FILE story p=report@1/p"])
    (replies, list) = simulate(only: [], () => {
      tasks.all(
        () => tasks.map_index(3, i => send("press-{i}", publisher_key, "RUN story@2 uk o{i}")),
        () => {
          given(["3 WITHDRAW report * *"])
          recalled("report")
        },
      )
    })

    var expected = "RUNS"
    for i, reply in replies {
      if reply == "CUT story@2 p=withdrawn" { continue }
      expect reply == "CLEAR story@2"
      expected.add("\nstory@2 uk o{i} p=withdrawn")
    }

    expect list == expected and recalled("report") == expected
  })
}

test "cuts of one run that arrive together each add their paragraphs" {
  with_server(() => {
    given(["1 FILE story a b c d"])
    cuts: List<Str> = ["b c d", "a c d", "a b d"]
    replies = simulate(only: [], () => {
      tasks.map_index(3, i => {
        send("press-{i}", publisher_key, "RUN story@1 uk post WITHOUT {cuts[i]}")
      })
    })

    expect replies.all(reply => reply == "CLEAR story@1")
    given(["2 CORRECT story"])
    expect recalled("story") == listing(["story@1 uk post a=corrected b=corrected c=corrected"])
  })
}

// This runs many times, with a crash, a power loss, a full disk or a failed sync at each write.
test "whatever fails, a run that was cleared is on the desk's list" {
  with_server(() => {
    given(["1 FILE story p"])
    reply = simulate(() => run("story@1 uk post"))
    power_loss()
    start([])
    given(["2 WITHDRAW story * *"])
    list = recalled("story")
    expect list == listing(["story@1 uk post p=withdrawn"])
      or (list == "RUNS" and (reply == "RETRY" or reply == ""))
  })
}

test "a repeated RUN isn't cleared before the first copy is on disk" {
  with_server(() => {
    given(["1 FILE story p"])
    set_disk_fault(:slow(2s))
    tasks.all(
      () => { _ = send("first", publisher_key, "RUN story@1 uk post") },
      () => {
        wait(100ms)
        expect run("story@1 uk post") == "CLEAR story@1"
        power_loss()
      },
    )

    set_disk_fault(:ok)
    start([])
    given(["2 WITHDRAW story * *"])
    expect recalled("story") == listing(["story@1 uk post p=withdrawn"])
  })
}

// ## Taking back a ruling

fn run_digest() {
  given(["120 FILE budget tax spend", "121 FILE digest lead=budget@120/tax more=budget@120/spend"])
  expect run("digest@121 uk post") == "CLEAR digest@121"
}

test "once a correction is taken back, what it cut is clear, and drops off the desk's list" {
  with_server(() => {
    run_digest()
    given(["122 CORRECT budget/tax"])
    expect ask("digest uk post") == "CUT digest@121 lead=corrected"
    expect recalled("budget") == listing(["digest@121 uk post lead=corrected"])
    given(["123 CANCEL budget 122"])
    expect ask("digest uk post") == "CLEAR digest@121"
    expect recalled("budget") == "RUNS"
  })
}

// The times runs the digest in the us, before the lift that freed it there is taken back.
fn take_back_budget_lift() {
  run_digest()
  given([
    "124 EMBARGO budget us * {far_noon}",
    "125 EMBARGO budget jp * {far_later}",
    "126 LIFT budget * *",
  ])
  expect run("digest@121 us times") == "CLEAR digest@121"
  given(["127 CANCEL budget 126"])
}

test "once a lift is taken back, each embargo that it had ended applies again" {
  with_server(() => {
    take_back_budget_lift()
    expect ask("digest us times") == "WAIT digest@121 {far_noon} lead={far_noon} more={far_noon}"
    expect ask("digest jp times") == "WAIT digest@121 {far_later} lead={far_later} more={far_later}"
    expect ask("digest uk post") == "CLEAR digest@121"
    expect recalled("budget") == listing(["digest@121 us times lead={far_noon} more={far_noon}"])
  })
}

test "once an embargo is taken back, the one that it had replaced applies again" {
  with_server(() => {
    take_back_budget_lift()
    given(["128 EMBARGO budget/spend us * {far_later}", "129 LIFT budget/tax us times"])
    expect ask("digest us times") == "WAIT digest@121 {far_later} more={far_later}"
    given(["130 CANCEL budget 128"])
    expect ask("digest us times") == "WAIT digest@121 {far_noon} more={far_noon}"
  })
}

test "a CANCEL takes back just the correction that it names, and a second does no harm" {
  with_server(() => {
    run_digest()
    given(["131 CORRECT budget/tax", "132 CORRECT budget", "133 CANCEL budget 132"])
    expect ask("digest uk post") == "CUT digest@121 lead=corrected"
    given(["134 CANCEL budget 131", "135 CANCEL budget 131"])
    expect ask("digest uk post") == "CLEAR digest@121"
  })
}

// Goes on to take back a restoration. Returns what the desk's list for the digest should then be.
fn take_back_digest_restoration() -> Text {
  take_back_budget_lift()
  given(["129 LIFT budget/tax us times"])
  given(["136 WITHDRAW digest/more uk *", "137 RESTORE digest/more uk *"])
  given(["138 CANCEL digest 137"])
  listing(["digest@121 uk post more=withdrawn", "digest@121 us times more={far_noon}"])
}

test "once a restoration is taken back, the withdrawal applies again, after a power failure too" {
  with_server(() => {
    list = take_back_digest_restoration()
    power_loss()
    start([])
    expect run("digest@121 uk sun") == "CUT digest@121 more=withdrawn"
    expect recalled("digest") == list
  })
}

test "a CANCEL of a FILE, of a CANCEL or of another item's ruling is reported, and does nothing" {
  with_server(() => {
    list = take_back_digest_restoration()
    expect instruct(["139 CANCEL budget 120", "140 CANCEL budget 127", "141 CANCEL budget 136"])
      == "SAVED unfiled 2 3 4"
    expect recalled("digest") == list
  })
}

test "a misspelt ruling can be taken back, though its item isn't on file" {
  with_server(() => {
    expect instruct(["142 WITHDRAW bugdet * *"]) == "SAVED unfiled 2"
    given(["143 CANCEL bugdet 142"])
  })
}

test "a CANCEL that's malformed, has another's number or comes from a publisher does nothing" {
  with_server(() => {
    list = take_back_digest_restoration()
    for (line, fault) in [
      ("144 CANCEL budget 144", "number"),
      ("144 CANCEL budget 200", "number"),
      ("144 CANCEL budget x", "number"),
      ("144 CANCEL budget", "syntax"),
      ("144 CANCEL budget 124 125", "syntax"),
      ("144 CANCEL budget/tax 129", "name"),
      ("127 CANCEL budget 124", "conflict"),
    ] {
      expect instruct([line]) == "REFUSED {fault} line 2"
    }

    expect send("publisher", publisher_key, "DESK\n144 CANCEL budget 124")
      == "REFUSED denied line 1"
    expect recalled("digest") == list
  })
}

test "a CANCEL and its ruling both keep their numbers, and a repeat doesn't bring the ruling back" {
  with_server(() => {
    given(["2 FILE report p", "3 WITHDRAW report * *", "4 CANCEL report 3"])
    for line in [
      "2 CANCEL report 1",
      "3 CANCEL report 1",
      "3 LIFT report * *",
      "4 FILE report p",
      "4 LIFT report * *",
    ] {
      expect instruct([line]) == "REFUSED conflict line 2"
    }

    given(["4 CANCEL report 3"])
    given(["3 WITHDRAW report * *"])
    expect ask("report uk post") == "CLEAR report@2"
  })
}

test "a CANCEL that overtakes its ruling is reported, and takes it back when it comes" {
  with_server(() => {
    given(["1 FILE report p"])
    expect instruct(["3 CANCEL report 2"]) == "SAVED unfiled 2"
    given(["2 WITHDRAW report * *"])
    given(["3 CANCEL report 2"])

    // The ruling may come later in the datagram, and is still reported if it's misspelt.
    given(["5 CANCEL report 4", "4 CORRECT report"])
    expect instruct(["7 CANCEL report 6", "6 CORRECT report/typo"]) == "SAVED unfiled 3"
    expect ask("report uk post") == "CLEAR report@1"
  })
}

test "when a lift, its CANCEL and some RUNs race, the embargo ends up holding all that was cleared" {
  with_server(() => {
    given(["1 FILE report p", "2 FILE story p=report@1/p", "3 EMBARGO report * * {noon}"])

    // A RUN seldom gets between the two, unless the lift is already saved and this is a repeat.
    if each(false, true) { given(["4 LIFT report * *"]) }
    (replies, _, confirmation) = simulate(only: [], () => {
      tasks.all(
        () => tasks.map_index(2, i => send("press-{i}", publisher_key, "RUN story@2 uk o{i}")),
        () => given(["4 LIFT report * *"]),
        () => send("second", desk_key, "DESK\n5 CANCEL report 4"),
      )
    })

    var expected = "RUNS"
    for i, reply in replies {
      if reply == "WAIT story@2 {noon} p={noon}" { continue }
      expect reply == "CLEAR story@2"
      expected.add("\nstory@2 uk o{i} p={noon}")
    }

    // If the CANCEL came first, then the lift was never in force.
    expect confirmation == "SAVED" or (confirmation == "SAVED unfiled 2" and expected == "RUNS")
    expect recalled("report") == expected
    expect ask("story uk post") == "WAIT story@2 {noon} p={noon}"
  })
}

test "a RUN isn't cleared if the lift that freed it is taken back first, though not yet on disk" {
  with_server(() => {
    given(["1 FILE report p", "2 FILE story p=report@1/p"])
    given(["3 EMBARGO report * * {noon}", "4 LIFT report * *"])
    is_repeat = each(false, true)
    if is_repeat { expect run("story@2 uk post") == "CLEAR story@2" }
    set_disk_fault(:slow(1s))
    tasks.all(
      () => given(["5 CANCEL report 4"]),
      () => {
        wait(100ms)
        expect run("story@2 uk post") == "WAIT story@2 {noon} p={noon}"
      },
    )

    expect recalled("report")
      == if is_repeat { listing(["story@2 uk post p={noon}"]) } else { "RUNS" }
  })
}

// ## Regions that have been dropped

fn warning_of(regions: Str) -> Text {
  "warning: --regions lacks {regions}, where the desk has given embargoes or withdrawals. They don't carry over to a renamed region"
}

test "each start warns of a renamed region that has a hold, and answers stay as they are" {
  with_regions("uk,us,jp", () => {
    given([
      "121 FILE digest lead more",
      "136 WITHDRAW digest/more uk *",
      "137 WITHDRAW digest us *",
    ])
    for _ in 0..2 {
      expect restart_with("gb,us,jp") == [warning_of("uk")]
      expect ask("digest gb sun") == "CLEAR digest@121"
    }

    expect restart_with("uk,us,jp").is_empty()
    expect ask("digest uk sun") == "CUT digest@121 more=withdrawn"
  })
}

test "the warning names just the dropped regions that ever had a hold, whatever came after" {
  with_regions("uk,us,jp,fr,de", () => {
    subject = each("merger", "merger/bid", "unfiled")
    (ruling, is_hold) = each(
      ("EMBARGO {subject} fr * {noon}", true),
      ("EMBARGO {subject} fr monde 2020-01-01T00:00:00Z", true),
      ("WITHDRAW {subject} fr *", true),
      ("WITHDRAW {subject} * fr", false),
      ("WITHDRAW {subject} us *", false),
      ("LIFT {subject} fr *", false),
      ("RESTORE {subject} fr *", false),
    )
    sequel = each("LIFT {subject} fr *", "RESTORE {subject} fr *", "CANCEL {subject.cut('/').0} 3")
    lines: List<Str> = ["1 FILE merger bid", "2 WITHDRAW merger de *", "3 {ruling}", "4 {sequel}"]
    expect instruct(lines).starts_with("SAVED")
    expect restart_with("gb,us") == [warning_of(if is_hold { `"de, fr"` } else { "de" })]
  })
}

test "no region is left out of the warning, however many there are and however long their names" {
  names = List.filled_by(25, n => n.zero_pad(64))
  with_regions(names.join(","), () => {
    lines = List.filled_by(names.size, n => "{n + 2} WITHDRAW story {names[n]} *")
    given(["1 FILE story p", lines.join("\n")])
    warnings = restart_with("uk").join("\n")
    for name in names { expect warnings.count(name) == 1 }
  })
}

// ## Wording

test "an empty line refuses its whole datagram, but CR LF and extra spaces don't" {
  with_server(() => {
    given(["16040 FILE gdp p q", "16041 EMBARGO gdp * * {far_noon}"])
    expect instruct(["16043 LIFT gdp/p * *", "", "16044 LIFT gdp/q * *"]) == "REFUSED syntax line 3"
    expect ask("gdp uk post") == "WAIT gdp@16040 {far_noon} p={far_noon} q={far_noon}"
    expect send("desk", desk_key, "DESK\r\n16043  LIFT gdp/p * *\r\n16044 LIFT gdp/q * *\r\n")
      == "SAVED"
    expect ask("gdp uk post") == "CLEAR gdp@16040"
  })
}

test "of two faults, a paragraph's name is reported before a region, and a region before an item" {
  with_server(() => {
    expect instruct(["16043 LIFT gdp/P fr *"]) == "REFUSED name line 2"
    expect instruct(["16043 LIFT Gdp fr *"]) == "REFUSED region line 2"
  })
}

test "a RECALL's wording is checked before its key" {
  with_server(() => {
    expect send("desk", each(desk_key, publisher_key), "RECALL gdp/P") == "REFUSED name line 1"
  })
}

// ## Signatures

test "the desk may ask, but a publisher may not give instructions" {
  with_server(() => {
    expect send("publisher", publisher_key, "DESK\n1 FILE story lead") == "REFUSED denied line 1"
    expect send("desk", desk_key, "ASK story uk post") == "UNKNOWN"
  })
}

test "a datagram that's unsigned, forged or altered gets no reply and does nothing" {
  with_server(() => {
    message = "t1 DESK\n1 FILE story lead"
    good = signature(desk_key, message)
    for datagram in [
      "{message}",
      " {message}",
      "{good}",
      "{good[..32]} {message}",
      "{good} {message} body",
      "{signature("some stranger's key", message)} {message}",
    ] {
      expect exchange("stranger", datagram) == ""
    }

    expect ask("story uk post") == "UNKNOWN"
  })
}

test "a reply can't be sent back as a request" {
  with_server(() => {
    message = "t1 ASK story uk post"
    request_signature = signature(desk_key, message)
    reply = exchange("desk", "{request_signature} {message}")
    expect exchange("stranger", reply) == ""
    expect exchange("stranger", "{reply[..64]} {request_signature}{reply[64..]}") == ""
  })
}

test "the server won't start with a key that's missing or shared" {
  settings: List<Str> = each(
    ["DESK_KEY=0123456789abcdef"],
    ["PUBLISHER_KEY=0123456789abcdef"],
    ["DESK_KEY=0123456789abcdef", "PUBLISHER_KEY=0123456789abcdef"],
  )
  scenarios.run(main, autostart: false, settings: settings, () => {
    expect start_command(flags).wait_for_exit(5s) == 2
  })
}

test "the server won't start with a region that no request could name" {
  with_keys(() => {
    expect start_command("{flags},{each("", "UK", "*")}").wait_for_exit(5s) == 2
  })
}

// ## Secrets

// test/private.sh checks who can read the data folder.
test "no name or key is logged, however a request ends, and no key is saved" {
  with_server(() => {
    since = checkpoint()
    given(["1 FILE merger bid", "2 EMBARGO merger * * {noon}"])
    expect ask("merger uk post") == "WAIT merger@1 {noon} bid={noon}"
    expect instruct(["1 FILE merger price"]) == "REFUSED conflict line 2"
    expect run("merger@1 uk post WITHOUT bid") == "REFUSED paragraphs line 1"
    expect recalled("merger") == "RUNS"
    given(["5 LIFT merger us *"])
    expect run("merger@1 us post") == "CLEAR merger@1"
    expect instruct(["4 CORRECT merger/bdi"]) == "SAVED unfiled 2"
    expect instruct(["3 LIFT merger gb *"]) == "REFUSED region line 2"
    expect send("publisher", publisher_key, "DESK\n3 LIFT merger * *") == "REFUSED denied line 1"
    expect send("stranger", "some stranger's key", "ASK merger uk post") == ""
    set_disk_fault(each(:full, :error, :slow(8s)))
    expect instruct(["3 FILE merger price"]) == "RETRY"
    expect run("merger@1 us times") == "RETRY"
    set_disk_fault(:ok)
    wait(10s)

    for secret in ["merger", desk_key, publisher_key] {
      expect since.places_reached(secret).is_empty()
    }

    expect count_writes_containing("merger") > 0
    expect count_writes_containing(desk_key) == 0 and count_writes_containing(publisher_key) == 0
  })
}

// ## Races and failures

test "instructions that arrive together, in any order and more than once, end as the newest says" {
  with_server(() => {
    given(["1 FILE report p", "2 FILE story p=report@1/p"])
    lines: List<Text> = ["3 LIFT report * *", "4 EMBARGO report * * {noon}", "5 LIFT report uk *"]
    simulate(only: [], () => {
      replies = tasks.map_index(6, i => send("desk-{i}", desk_key, "DESK\n{lines[i % 3]}"))
      expect replies.all(reply => reply == "SAVED")
    })

    expect ask("story uk post") == "CLEAR story@2"
    expect ask("story us post") == "WAIT story@2 {noon} p={noon}"
  })
}

test "when two instructions take the same number at once, only one is saved" {
  with_server(() => {
    replies = simulate(only: [], () => {
      tasks.map_index(2, i => send("desk-{i}", desk_key, "DESK\n1 FILE report p{i}"))
    })

    expect replies.sorted() == ["REFUSED conflict line 2", "SAVED"]
    saved = replies.find("SAVED") else panic("one was saved")
    given(["2 WITHDRAW report * *"])
    expect ask("report uk post") == "CUT report@1 p{saved}=withdrawn"
  })
}

test "a publisher never sees an item without the embargo that was sent with it" {
  with_server(() => {
    (_, answer) = simulate(only: [], () => {
      tasks.all(
        () => given(["1 FILE report p", "2 EMBARGO report * * {noon}"]),
        () => ask("report uk post"),
      )
    })

    expect answer == "UNKNOWN" or answer == "WAIT report@1 {noon} p={noon}"
  })
}

// This runs many times, with a crash, a power loss, a full disk or a failed sync at each write.
test "whatever fails, a datagram is saved whole or not at all, and a confirmed one is kept" {
  with_server(() => {
    lines = "1 FILE report p\n2 EMBARGO report * * {noon}"
    embargoed = "WAIT report@1 {noon} p={noon}"
    reply = simulate(() => instruct([lines]))
    answer = ask("report uk post")
    expect answer == embargoed or (answer == "UNKNOWN" and not reply.starts_with("SAVED"))

    given([lines])
    power_loss()
    start([])
    expect ask("report uk post") == embargoed
  })
}

test "whatever fails, a CANCEL is saved with the rest of its datagram, and a confirmed one is kept" {
  with_server(() => {
    given(["1 FILE report p q", "2 WITHDRAW report/p * *"])
    reply = simulate(() => instruct(["3 CANCEL report 2", "4 WITHDRAW report/q * *"]))
    power_loss()
    start([])
    answer = ask("report uk post")
    expect answer == "CUT report@1 q=withdrawn"
      or (answer == "CUT report@1 p=withdrawn" and (reply == "RETRY" or reply == ""))
  })
}

test "a repeat isn't confirmed before the first copy is on disk" {
  with_server(() => {
    given(["1 FILE report p"])
    set_disk_fault(:slow(2s))
    tasks.all(
      () => { _ = send("first", desk_key, "DESK\n2 WITHDRAW report * *") },
      () => {
        wait(100ms)
        given(["2 WITHDRAW report * *"])
        power_loss()
      },
    )

    set_disk_fault(:ok)
    start([])
    expect ask("report uk post") == "CUT report@1 p=withdrawn"
  })
}

test "with a full disk, the desk is told to try again, and publishers still get answers" {
  with_server(() => {
    given(["1 FILE report p", "2 EMBARGO report * * {noon}"])
    set_disk_fault(:full)
    expect instruct(["3 LIFT report * *"]) == "RETRY"
    expect ask("report uk post") == "WAIT report@1 {noon} p={noon}"

    set_disk_fault(:ok)
    expect becomes_true(1m, () => instruct(["3 LIFT report * *"]) == "SAVED")
    expect ask("report uk post") == "CLEAR report@1"
  })
}

test "when there's no room for items, the desk can still stop a story" {
  with_server(() => {
    given(["1 FILE report p q", "2 FILE story p=report@1/p q=report@1/q"])
    scenarios.main_host().edit_disk(disk => { disk.free_bytes = 0 })
    expect instruct(["3 FILE alert p"]) == "RETRY"
    expect instruct(["4 WITHDRAW report * *", "5 FILE alert p"]) == "RETRY"
    given(["6 WITHDRAW report/p * *", "7 EMBARGO report/q * * {noon}"])
    expect instruct(["8 WITHDRAW alert * *"]) == "SAVED unfiled 2"

    power_loss()
    start([])
    expect ask("story uk post") == "CUT story@2 p=withdrawn q={noon}"
    expect ask("alert uk post") == "UNKNOWN"
  })
}

test "when there's no room for items, the desk can still take back a ruling" {
  with_server(() => {
    given(["1 FILE report p q", "2 EMBARGO report/p * * {noon}", "3 LIFT report/p * *"])
    scenarios.main_host().edit_disk(disk => { disk.free_bytes = 0 })
    expect instruct(["4 CANCEL report 3", "5 FILE alert p"]) == "RETRY"
    expect ask("report uk post") == "CLEAR report@1"
    given(["6 CANCEL report 3"])
    given(["7 WITHDRAW report/q * *", "8 CORRECT report/p", "9 CANCEL report 8"])

    power_loss()
    start([])
    expect ask("report uk post") == "CUT report@1 p={noon} q=withdrawn"
  })
}

test "if its indexes can't be finished, the server says so and answers without them" {
  with_keys(() => {
    since = checkpoint()

    // That's room to open a new store, but not for its reserve.
    scenarios.main_host().edit_disk(disk => { disk.free_bytes = 100_000 })
    _ = start_with("uk")
    expect since.was_logged("the indexes aren't finished")

    scenarios.main_host().edit_disk(disk => { disk.free_bytes = 1 << 40 })
    expect becomes_true(
      1m,
      () => instruct(["1 FILE report p", "2 FILE story p=report@1/p"]) == "SAVED",
    )
    expect run("story@2 uk post") == "CLEAR story@2"
    given(["3 WITHDRAW report * post"])
    for _ in 0..2 {
      expect ask("story uk post") == "CUT story@2 p=withdrawn"
      expect recalled("report") == listing(["story@2 uk post p=withdrawn"])
      _ = restart_with("uk")
    }
  })
}

test "a stalled disk confirms nothing, and doesn't hold up publishers" {
  with_server(() => {
    given(["1 FILE report p"])
    set_disk_fault(:slow(20s))
    expect instruct(["2 WITHDRAW report * *"]) == "RETRY"
    expect ask("report uk post") == "CLEAR report@1"

    set_disk_fault(:ok)
    expect becomes_true(1m, () => instruct(["2 WITHDRAW report * *"]) == "SAVED")
    expect ask("report uk post") == "CUT report@1 p=withdrawn"
  })
}

test "a request has 5 seconds, and then gets RETRY and nothing more" {
  with_server(() => {
    given(["1 FILE report p"])
    set_disk_fault(:slow(4.9s))
    given(["2 WITHDRAW report uk *"])

    // One of these is stuck in its sync, and the other waits for its turn.
    set_disk_fault(:slow(each(5.1s, 1m)))
    began = Clock.monotonic()
    _ = tasks.map_index(2, i => {
      expect send("desk-{i}", desk_key, "DESK\n{3 + i} WITHDRAW report us *") == "RETRY"
      expect 5s <= Clock.monotonic() - began < 5.2s
      expect write_bytes("desk-{i}", "", 2m).bytes().is_empty()
    })
  })
}

test "a shutdown waits for an instruction that's being saved" {
  with_server(() => {
    given(["1 FILE report p"])
    since = checkpoint()
    set_disk_fault(:slow(1s))
    tasks.all(
      () => given(["2 WITHDRAW report * *"]),
      () => {
        wait(100ms)
        send_sigterm()
      },
    )
    expect since.exit_codes() == [0]
  })
}
