// The words that say what the pointer would do, and what's wrong with the machine.
import ../report { OutlookSummary }
import ../tools { Tool }
import ./eddy_search
import ./engine
import ./hand
import ./handful

pub view Status() {
  var has_touch_screen = Window.matches_media("(pointer: coarse)")

  <p class="hint">
    if engine.latest.outlook is some(summary) {
      <strong>{describe(summary)}</strong>
    } else if @has_touch_screen and hand.tool == :drop {
      "Tap a cup to see what {name_of(handful.size)} would tip. Tap twice to drop it."
    } else {
      {advice(hand.tool, name_of(handful.size))}
    }
  </p>
}

fn name_of(marbles: Int) -> Text {
  if marbles == 1 { "one more marble" } else { "a handful of {marbles}" }
}

fn advice(tool: Tool, in_hand: Str) -> Text {
  match tool {
    :drop => "Point at a cup to see what {in_hand} would tip. Click to drop it."
    :link => "Drag from cup to cup to add outlets: chutes downhill, and lifts otherwise."
    :route => "Drag a path, and it becomes the only way out of the cups along it."
    :comb => "Sweep across the wall to turn a wide band of outlets that way."
    :cut => "Drag across chutes and lifts to take them out."
    :fill => "Drag across cups to fill them to one marble short of tipping."
    :empty => "Drag across cups to send their marbles to the rack."
  }
}

pub view Notices() {
  <div class="notices">
    if engine.has_gpu == false {
      <p class="notice" role="alert">"This page needs WebGPU."</p>
    } else if engine.latest.stranded_cups > 0 {
      <p class="notice" role="alert">
        <strong>
          "{engine.latest.stranded_cups.with_noun("cup has", "cups have")} no way down to the floor."
        </strong>
        " Nothing runs until you link a way out, or undo."
      </p>
    } else {
      if eddy_search.eddy is not none {
        <p class="notice eddy" role="alert">
          <strong>"Marbles will circle for a very long time."</strong>
          " Link a way out of the amber cups, or undo."
        </p>
      }
      if engine.latest.has_run_dry() {
        <p class="notice" role="alert">
          "The cups hold every marble. Cut some outlets, and they'll tip sooner."
        </p>
      }
    }
  </div>
}

fn describe(summary: OutlookSummary) -> Text {
  if not summary.is_complete {
    verb = if summary.is_estimate { "may" } else { "would" }
    return "At least {cups(summary.tips + summary.tips_anyway)} {verb} tip. Still counting…"
  }

  effect = if summary.tips == 0 { "nothing" } else { cups(summary.tips) }
  (drop, tip) = if summary.marbles == 1 {
    ("One more marble", "tips")
  } else {
    ("{summary.marbles} more marbles", "tip")
  }

  if summary.is_estimate {
    return "{drop} here may tip {effect}. Stop the screw to be sure."
  }

  others = if summary.tips_anyway == 0 {
    ""
  } else {
    " Those now rolling will tip {summary.tips_anyway.with_commas()} more."
  }

  "{drop} here {tip} {effect}.{others}"
}

fn cups(count: Int) -> Text { count.with_noun("cup", "cups") }

expect describe(OutlookSummary { tips: 0, tips_anyway: 0, is_complete: true })
  == "One more marble here tips nothing."

expect describe(OutlookSummary { tips: 1, tips_anyway: 5, is_complete: true })
  == "One more marble here tips 1 cup. Those now rolling will tip 5 more."

expect describe(OutlookSummary { marbles: 5, tips: 528, tips_anyway: 0, is_complete: true })
  == "5 more marbles here tip 528 cups."

expect describe(OutlookSummary {
  marbles: 20,
  tips: 0,
  tips_anyway: 0,
  is_complete: true,
  is_estimate: true,
}) == "20 more marbles here may tip nothing. Stop the screw to be sure."

expect describe(OutlookSummary { tips: 1200, tips_anyway: 5, is_complete: false })
  == "At least 1,205 cups would tip. Still counting…"

expect describe(OutlookSummary { tips: 1, tips_anyway: 5, is_complete: false, is_estimate: true })
  == "At least 6 cups may tip. Still counting…"
