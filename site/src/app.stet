import ./rules/almanac { levels }
import ./views/map { IslandMap }

view Page() {
  live puzzle = levels[19].puzzle()

  <main class="game light">
    <IslandMap garden={@puzzle.answer} world={@puzzle.worlds[0]}/>
  </main>
}
