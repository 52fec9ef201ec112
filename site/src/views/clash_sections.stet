// The parts that collide or share a name. Pressing one shows it in the drawing.
import ../rules/wording {
  angles_caution, collision_detail, collision_title, collisions_verdict, repeat_detail,
}
import ../bench
import ./stage

pub view CollisionsSection() {
  <section id="collisions" class="finding">
    <h2>"Collisions"</h2>
    <p class="verdict">{collisions_verdict(bench.collisions, bench.board)}</p>
    if bench.other_angles is some(difference) {
      <p class="alert warning">{angles_caution(difference, bench.reading)}</p>
    }
    <ul>
      for pair in bench.collisions.deepest_first()
          key (pair.first.part.line, pair.second.part.line) {
        <Clash title={collision_title(pair)} detail={collision_detail(pair)} lines={pair.lines()}/>
      }
    </ul>
  </section>
}

pub view RepeatsSection() {
  <section id="repeats" class="finding">
    <h2>"Repeated names"</h2>
    if bench.repeats.is_empty() { <p>"No name is used twice."</p> }
    <ul>
      for repeat in bench.repeats {
        <Clash title={repeat.name} detail={repeat_detail(repeat)} lines={repeat.lines()}/>
      }
    </ul>
  </section>
}

view Clash(title: Str, detail: Str, lines: [Int]) {
  <li>
    <button class="plain" aria-label="Show {title}" on.click={stage.look_at(lines)}>
      <b>{title}</b>
      <small>{detail}</small>
    </button>
  </li>
}
