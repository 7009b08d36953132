// The dialog that lists every island.
import icons { Icon }
import widgets/dialog

import ../rules/almanac { levels }
import ../rules/level { Chapter }
import ../rules/place { LevelNumber }
import ../rules/voyage { Weather }
import ../state/stars
import ../state/travel

pub view Atlas(on.close) {
  <dialog.Dialog class="atlas" aria-label="All islands" on.close={on.close()}>
    <header>
      <h2>"The archipelago"</h2>
      <p class="muted score">
        "{stars.awards.count(it => it != :unsolved)} of {levels.size} solved, "
        {stars.awards.count(it => it == :star).with_noun("star", "stars")}
      </p>
      <button class="icon ghost" aria-label="Close" on.click={on.close()}>
        <Icon name={icons.x}/>
      </button>
    </header>
    for chapter in Chapter.all {
      <section>
        <h3>{chapter.title}</h3>
        <div class="tiles">
          for i, level in levels key i {
            if level.chapter == chapter { <LevelTile number={i + 1} on.go={on.close()}/> }
          }
        </div>
      </section>
    }
    <OpenSea on.go={on.close()}/>
  </dialog.Dialog>
}

view OpenSea(on.go) {
  <section>
    <h3>"Beyond the charts"</h3>
    <div class="tiles">
      for weather in Weather.all {
        <button
          class="plain tile open-sea"
          on.click={
            travel.set_sail(weather)
            on.go()
          }
        >
          <strong>{weather.title}<Icon name={icons.dices}/></strong>
          "A new puzzle, "
          if weather.rumors == 1 { "with rocks" } else { "{weather.rumors} rumors" }
        </button>
      }
      <a class="tile open-sea" href={travel.link_to(:own_island)} on.click={on.go()}>
        <strong>"Your own island"<Icon name={icons.shovel}/></strong>
        "Play freely, and share it"
      </a>
    </div>
  </section>
}

view LevelTile(number: LevelNumber, on.go) {
  live title = levels[number - 1].title
  live award = stars.awards[number - 1]

  <a
    class="tile {@award.name}"
    href={travel.link_to(:level(number))}
    aria-label="{@title}, {@award.label}"
    aria-current={if travel.here == :level(number) { "page" }}
    on.click={on.go()}
  >
    <strong>
      "{number}"
      match @award {
        :unsolved => {}
        :solved => <Icon name={icons.check}/>
        :sprout => <Icon name={icons.sprout}/>
        :star => <Icon name={icons.star}/>
      }
    </strong>
    {@title}
  </a>
}
