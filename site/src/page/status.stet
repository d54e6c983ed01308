// The line of words that says what the pointer would do.
import ../report { Forecast }
import ./engine

pub view Status() {
  <p class="hint">
    if engine.latest.forecast is some(forecast) {
      <strong>{describe(forecast)}</strong>
    } else {
      "Point at a cup to see what one more marble would tip. Click to drop it."
    }
  </p>
}

fn describe(forecast: Forecast) -> Text {
  if not forecast.is_complete {
    return "At least {cups(forecast.tips + forecast.tips_anyway)} would tip. Still counting…"
  }

  effect = if forecast.tips == 0 { "nothing" } else { cups(forecast.tips) }
  others = if forecast.tips_anyway == 0 {
    ""
  } else {
    " Those now rolling will tip {forecast.tips_anyway.with_commas()} more."
  }

  "One more marble here tips {effect}.{others}"
}

fn cups(count: Int) -> Text { count.with_noun("cup", "cups") }

expect describe(Forecast { tips: 0, tips_anyway: 0, is_complete: true })
  == "One more marble here tips nothing."

expect describe(Forecast { tips: 1, tips_anyway: 5, is_complete: true })
  == "One more marble here tips 1 cup. Those now rolling will tip 5 more."

expect describe(Forecast { tips: 1200, tips_anyway: 5, is_complete: false })
  == "At least 1,205 cups would tip. Still counting…"
