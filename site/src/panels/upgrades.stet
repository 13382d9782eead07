// The proposed upgrades, each with its switch and its worth, under the best mix of them.
import icons { Icon }
import page
import ../rules/outcome { Outcome }
import ../rules/payback { Appraisal }
import ../rules/plan { UpgradeId }
import ../rules/search/mixes { Mix }
import ../rules/search/search
import ../state/advice
import ../state/document
import ../words { dollars }
import ./parts { ValuesToday }

pub view Upgrades() {
  if advice.appraisals.is_empty() {
    <p class="empty">
      "Nothing is proposed yet. Pick a road on the map to price a better surface or a stronger bridge, or to mark it as not yet built."
    </p>
    return
  }
  <ValuesToday subject="The best mix, savings, costs and gains"/>
  <BestMix/>
  <ul class="upgrades">
    for appraisal in advice.appraisals { <UpgradeRow appraisal={appraisal}/> }
  </ul>
  <p class="footnote">
    "Each saving is over all the harvests, with the other switches left as they are. An upgrade is charged once, however many stands share it, and its cost includes its upkeep."
  </p>
}

fn title(id: UpgradeId) -> Text {
  words.upgrade(document.plan.upgrade(id).work, document.plan.roads[id.road].name)
}

view BestMix() {
  live count = advice.appraisals.size

  <section id="best" class="best">
    <h2>
      <Icon name={icons.sparkles}/>
      if @count <= search.most_tried_in_full {
        "Best of all {(1 << @count).with_commas()} combinations"
      } else if advice.is_exact {
        "Best of all combinations"
      } else {
        "Best found (too many combinations to try them all)"
      }
    </h2>
    if advice.best is none {
      <p>"Searching…"</p>
    } else if advice.offer is some(mix) {
      <Offer mix={mix}/>
    } else {
      <p>
        if document.plan.switched_on().is_empty() {
          <strong>"Build nothing."</strong>"No combination that was tried beats today's roads."
        } else {
          <strong>"You have it."</strong>"No combination that was tried has a lower total."
        }
      </p>
      <Stranded costs={document.costs}/>
    }
  </section>
}

view Offer(mix: Mix) {
  live saving = document.costs.total() - mix.total
  live names = document.plan.upgrade_ids().filter(id => mix.upgrades.has(id)).map(id => title(id))
  var card_width = 0.0
  var names_fit = true

  task follow_width {
    await page.watch_rect("#best", box => @card_width = box?.width else 0.0)
  }

  // Only the browser knows how the names wrap, so they're drawn and then measured.
  task try_the_names {
    restart on @saving, @names, @card_width, advice.appraisals

    @names_fit = true
    await next_draw()
    (some(room), some(text)) = (page.rect("#best p"), page.rect("#best .mix")) else return
    @names_fit = text.y + text.height <= room.y + room.height + 0.5
  }

  <p>
    <strong>"Cut the total by {dollars(@saving)}"</strong>
    <span class="mix" class.counted={not @names_fit}>
      if @names.is_empty() {
        "Switch everything off"
      } else if @names_fit {
        {@names.join(" + ")}
      } else {
        "{@names.size.with_noun("upgrade", "upgrades")}, marked below"
      }
    </span>
  </p>
  <button class="primary" on.click={document.change(it => it = it.with_only(mix.upgrades))}>
    "Use this mix"
  </button>
  <Stranded costs={Outcome.of(document.plan.with_only(mix.upgrades))}/>
}

// The lowest total may come from abandoning timber, and the planner has to know that.
view Stranded(costs: Outcome) {
  live tonnes = costs.tonnes_stranded()

  if @tonnes > 0 {
    <b class="stranded danger">"{words.tonnes(@tonnes)} is left with no route."</b>
  }
}

pub view UpgradeRow(appraisal: Appraisal, children: view()) {
  live upgrade = document.plan.upgrade(appraisal.id)
  live net = appraisal.net()
  live most = max(max(appraisal.saving, appraisal.cost), 1)
  live stands = appraisal.stands.map(id => Text(document.plan.places[id].name)).join(", ")

  <li class.pays={@net > 0}>
    <label>
      <input
        type="checkbox"
        role="switch"
        checked={@upgrade.is_on}
        on.change={document.toggle(appraisal.id)}
      />
      {title(appraisal.id)}
    </label>
    if advice.offer is some(mix) and mix.upgrades.has(appraisal.id) {
      <span class="in-mix"><Icon name={icons.sparkles}/>"In mix"</span>
    }
    <span class="verdict">
      if @net > 0 {
        "Gains {dollars(@net)}"
      } else if @net < 0 {
        "Loses {dollars(-@net)}"
      } else {
        "Breaks even"
      }
    </span>
    if document.is_dated or @upgrade.upkeep > 0 {
      <small>
        "Ready in year {@upgrade.year}"
        if @upgrade.upkeep > 0 { " · {dollars(@upgrade.upkeep)} of upkeep a year" }
      </small>
    }
    <div class="bars">
      <span>
        "{if appraisal.saving < 0 { "Adds" } else { "Saves" }} {dollars(appraisal.saving.abs())}"
      </span>
      <i class="saving" style.width="{max(appraisal.saving, 0) * 100 / @most}%"></i>
      <span>"Costs {dollars(appraisal.cost)}"</span>
      <i class="price" style.width="{appraisal.cost * 100 / @most}%"></i>
    </div>
    <small class="who">
      <span>
        match appraisal.stands.size {
          0 => "Helps no stand, as the others are switched"
          1 => "For {@stands}"
          else => "Shared by {@stands}"
        }
      </span>
      if appraisal.repaid is some(year) { <b>"Repaid in year {year}"</b> }
    </small>
    children()
  </li>
}
