// The public's page of beaches. It listens to /events, and fetches itself again at each one.
import markup
import time
import server/http { Anyone, Request, Response }
import server/page
import server/updates
import server/verbs { Verbs }
import ./advisory { Cause }
import ./state { database, Beach }
import ./status { Status }

const style: Html = embed "public_page.html"
const script: Literal = embed "public_page.js"

pub fn add_routes(edit router: http.Router<Text>) {
  router.read("GET /", show)
  router.read("GET /live.js", (_: Anyone) => http.asset("text/javascript", script))
  router.stream("GET /events", watch)
}

fn watch(_: Anyone, edit out: http.Stream, request: Request) {
  updates.notify_on_change(request, "", edit out, () => some(database.state().beaches_version()))
}

fn show(_: Anyone, request: Request) -> Response {
  html = database.read(request, state => draw_page(state.beaches.all().values()))
  page.html(200, html).header("cache-control", "no-store")
}

fn draw_page(beaches: [Beach]) -> Html {
  cards = beaches.sorted_by(beach => beach.name.lower_ascii()).map(beach => draw_beach(beach))
  list: Html = if cards.is_empty() {
    "<p>No beaches are listed yet.</p>"
  } else {
    "<ul>{cards}</ul>"
  }

  """
    <!doctype html>
    <html lang="en">
    <meta charset="utf-8">
    <meta name="viewport" content="width=device-width, initial-scale=1">
    <title>Beach water advisories</title>
    {style}
    <script src="/live.js" defer></script>
    <h1>Beach water advisories</h1>
    <p id="offline" role="alert" hidden>The connection is lost, so this page may be out of date.</p>
    <main>{list}</main>
    <footer>Counts are bacteria in 100 mL of water.</footer>
    </html>
    """
}

fn draw_beach(beach: Beach) -> Html {
  status = beach.status()
  paragraphs: List<Html> = describe(beach).map(line => paragraph(line))

  """
    <li class="{status.name}"><h2>{beach.name}</h2><strong>{headline(status)}</strong>{paragraphs}</li>
    """
}

fn paragraph(text: Str) -> Html { "<p>{text}</p>" }

table headline(status: Status) -> Str {
  :open     => "Open"
  :advisory => "Advisory: swimming is not advised"
  :closed   => "Closed to swimming"
}

table reason(cause: Cause) -> Str {
  :single_sample   => "A sample was over the bacteria limit"
  :geometric_mean  => "The 30-day mean was over the bacteria limit"
  :resample_voided => "The sample that lifted the last advisory was withdrawn"
}

fn describe(beach: Beach) -> List<Text> {
  var lines = List<Text>()

  // A note that says all is well isn't shown beside an advisory that overrides it.
  if beach.decision is some(decision) and decision.status == beach.status() {
    lines.push(
      "Decided by county health staff, {format_time(decision.decided_at)}. {decision.note}"
    )
  }

  if beach.water.advisory is some(advisory) {
    lines.push("{reason(advisory.cause)}. Advisory raised {format_time(advisory.raised_at)}.")
  }

  if beach.water.window is some(window) {
    limit = beach.standard.mean_limit
    lines.push(
      "30-day geometric mean: {window.mean} (limit {limit}), from {window.size.with_noun("sample", "samples")}."
    )
    lines.push("Last sampled {format_time(window.newest)}.")
  } else {
    lines.push("No valid samples in the last 30 days.")
  }

  lines
}

// As in "2027-03-01 09:00 UTC".
fn format_time(moment: Moment) -> Text { "{time.date(moment)} {time.format(moment)[11..16]} UTC" }
