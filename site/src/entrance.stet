// What a visitor sees around the forms for signing in and choosing a password.
import ./layout { Layout, Logo }

pub view Entrance(children: view()) in Layout { <Welcome>children()</Welcome> }

pub view Welcome(children: view()) {
  <div class="welcome">
    <aside class="dark">
      <Logo/>
      <h2>"Our Own Fields First"</h2>
      <p>"Spare pumps, valves and pipe, offered to our own people before anyone else."</p>
      <ol>
        <li class="field"><b>"The field"</b>"that owns an item sees it first."</li>
        <li class="company"><b>"The company"</b>"is next, in every division."</li>
        <li class="dealers"><b>"Dealers"</b>"may bid for what none of us needs."</li>
      </ol>
    </aside>
    <main class="stack">children()</main>
  </div>
}
