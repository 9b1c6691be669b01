// What the needles say about the thread's length, grain and densest knot.
import ../rules/cloth
import ../rules/grain { Sector }
import ../rules/survey { Survey }
import ../words
import ./direction { Direction }

pub view Notebook(survey: Survey) {
  <section class="notebook">
    <header><h2>"What the needles say"</h2></header>
    <dl>
      <div id="length"><dt>"Length"</dt><Length survey={survey}/></div>
      <div id="grain"><dt>"Grain"</dt><Grain survey={survey}/></div>
      <div id="knot"><dt>"Knot"</dt><Knot survey={survey}/></div>
    </dl>
  </section>
}

view Unknown(advice: Str) {
  <dd class="figure unknown">"Unknown"</dd>
  <dd class="note">{advice}</dd>
}

view Length(survey: Survey) {
  if survey.length is some(length) {
    <dd class="figure">{words.meters(length)}<small>" ± {words.meters(survey.margin)}"</small></dd>
    if survey.unknown.is_empty() {
      <dd class="note">"All {cloth.patch_count} patches, each weighted by its area."</dd>
    } else {
      <dd class="note caution">
        "Leaves out {survey.unknown.size.with_noun("unknown patch", "unknown patches")}."
      </dd>
    }
    if not survey.thin.is_empty() {
      <dd class="note caution">
        "{survey.thin.size.with_noun("patch has", "patches have")} too few needles beside the others. Looking again only where it's bright pulls the total down, and only where it's dark pushes it up."
      </dd>
    }
    if not survey.lopsided.is_empty() {
      <dd class="note caution">
        "In {survey.lopsided.size.with_noun("patch", "patches")} the needles mostly point one way, so combed thread could fool them."
      </dd>
    }
  } else {
    <Unknown advice="The more thread, the more crossings."/>
  }
}

view Grain(survey: Survey) {
  if survey.grain is some(angle) {
    <dd class="figure">"About {angle}°"<Direction angle={angle}/></dd>
    <dd class="note">"Only rough. Needles along it are crossed least."</dd>
  } else {
    <Unknown advice="It takes needles in three well-spread directions on the same patches, such as 0°, 60° and 120°."/>
  }
  if survey.sectors.any(sector => sector.rate is not none) { <Bars sectors={survey.sectors}/> }
}

// A bar for each direction, as tall as its needles are often crossed.
view Bars(sectors: List<Sector>) {
  tallest = sectors.filter_map(sector => sector.rate).max() else 1.0

  <dd class="bars">
    for sector in sectors {
      <div
        role="img"
        tabindex="0"
        aria-label="{sector.angle}°: {describe(sector)}"
        data-tip="{sector.angle}°: {describe(sector)}"
      >
        <span class="well">
          if sector.rate is some(rate) {
            <i style.height="{(100.0 * rate / tallest).round()}%"></i>
          } else {
            "?"
          }
        </span>
        <Direction angle={sector.angle}/>
      </div>
    }
  </dd>
}

fn describe(sector: Sector) -> Text {
  rate = sector.rate else return "unknown"
  "{(100.0 * rate).abs().to_fixed(0)}% of the usual crossings"
}

view Knot(survey: Survey) {
  if survey.brightest is some(reading) {
    <dd class="figure">"Perhaps in {reading.needle.patch().name()}"</dd>
    <dd class="note">
      "The brightest needle has {reading.crossings.with_noun("crossing", "crossings")}."
    </dd>
  } else {
    <Unknown advice="Needles shine brightest on a knot."/>
  }
}
