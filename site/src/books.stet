// Shows where every atom went.
import ./game

pub view Books() {
  cluster = game.cluster

  <div class="books">
    <h3 class="eyebrow">"Every atom counted"</h3>
    <p class="sum">
      <Term count={cluster.fired} name="fired"/>
      " = "
      <Term count={cluster.added()} name="added"/>
      " + "
      <Term count={cluster.lost()} name="lost"/>
    </p>
    <p class="working">"Added: {cluster.stuck} stuck − {cluster.knocked_out} knocked out"</p>
    <p class="working">
      "Lost: {cluster.never_stuck} flew off + {cluster.knocked_out} knocked out"
    </p>
  </div>
}

view Term(count: Int, name: Str) {
  <span class="term"><b>{"{count}".replace("-", "−")}</b>" {name}"</span>
}
