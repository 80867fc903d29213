import ./game { Game }
import ./levels
import ./scene { Scene }

view Page() {
  <main><Scene game={Game(levels.all[0].yard())} sky={levels.all[0].sky}/></main>
}
