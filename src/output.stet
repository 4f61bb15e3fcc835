// The text that the command prints.
import ./collector { Collector, Line }
import ./links { BadLinks }
import ./protocol { Body, Node }
import ./report { Report }
import ./script { Script }
import ./simulation { Sent }
import ./telescope { Interval }

// Describes an interval as the collector saw it: the totals, each worker, and then each pair.
pub fn describe_interval(
  script: Script,
  interval: Interval,
  collector: Collector,
  is_brief: Bool,
) -> Text {
  lines = collector.lines(script.antennas)
  sums = lines.count(line => line.outcome is :sum(_, _))
  var text = "interval {interval}: {counted(sums, "sum")}, {counted(lines.size - sums, "gap")}"
  if collector.duplicates > 0 {
    text.add(", {counted(collector.duplicates, "duplicate")} dropped")
  }

  for worker in 0..script.workers.size {
    summary = collector.reports.get(worker).map(report => describe_report(report, is_brief))
    text.add("\n  worker {worker}: {summary else "no report"}")
  }

  if not is_brief {
    for line in lines { text.add("\n  {describe_line(line)}") }
  }

  text
}

fn describe_report(report: Report, is_brief: Bool) -> Text {
  var text = counted(report.readings.size, "pair")
  if report.inherited > 0 { text.add(" ({report.inherited} new)") }
  text.add(", {counted(report.feeds.size, "feed")}")
  if not is_brief and report.feeds.size > 0 { text.add(" ({spaced(report.feeds)})") }
  if not report.bad_links.is_empty() { text.add(", bad links: {describe_links(report.bad_links)}") }
  text
}

fn describe_links(links: BadLinks) -> Text {
  var ends = links.antennas.keys().sorted().map(antenna => Node.antenna(antenna))
  if links.collector { ends.push(:collector) }
  ends.map(node => node.label()).join(", ")
}

fn describe_line(line: Line) -> Text {
  outcome = match line.outcome {
    :sum(value, worker) => "= {value} from worker {worker}"
    :gap(:no_samples(antenna, worker)) =>
      "gap: worker {worker} got no samples from antenna {antenna}"
    :gap(:no_slot(antenna, worker)) => "gap: worker {worker} had no slot for antenna {antenna}"
    :gap(:no_room) => "gap: no worker had room"
    :gap(:unreported) => "gap: not reported"
    :gap(:incomplete_roll_call) => "gap: the roll call was incomplete"
  }

  "{line.pair.name()} {outcome}"
}

pub fn describe_message(interval: Interval, sent: Sent) -> Text {
  route = "{sent.message.from.label()} -> {sent.message.to.label()}"
  "[{interval} {sent.step.word}] {route}: {describe_body(sent.message.body)} ({sent.fate.word})"
}

fn describe_body(body: Body) -> Text {
  match body {
    :present(members) => "present {spaced(members.value.map(member => member.id).sorted())}"
    :unsubscribe => "unsubscribe"
    :unsubscribed => "unsubscribed"
    :subscribe => "subscribe"
    :subscribed => "subscribed"
    :samples(samples) => "samples {spaced(samples.value)}"
    :report(report) => "report on {counted(report.readings.size, "pair")}"
    :receipt => "receipt"
  }
}

fn counted(count: Int, noun: Str) -> Text { "{count} {noun}{if count == 1 { "" } else { "s" }}" }

fn spaced<T: Shown>(numbers: [T]) -> Text { numbers.map(number => "{number}").join(" ") }
