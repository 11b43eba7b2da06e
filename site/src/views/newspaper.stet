// The first judgment, which is of the result.
import ../game
import ../inquiry
import ../words/press
import ./chart { Chart }

pub view Newspaper() {
  live convoy = game.command.voyage.convoy

  <main class="newsstand">
    <article>
      <header>
        <p class="name">"The Harbour Courier"</p>
        <p class="edition">
          <span>"Late edition"</span>
          <span>"First with the verdict since 1871"</span>
          <span>"One penny"</span>
        </p>
      </header>
      <h1>{press.headline(@convoy)}</h1>
      <p class="standfirst">{press.standfirst(@convoy)}</p>
      <figure>
        <Chart
          label="The convoy’s track"
          voyage={game.command.voyage}
          revealed={game.command.hindsight()}
          is_still={true}
        />
        <figcaption>"The ice as it really lay, which is now obvious to everyone."</figcaption>
      </figure>
      <div class="copy">
        <p class="story">{press.story(@convoy)}</p>
        <p class="editorial"><b>"Our view. "</b>{press.editorial(game.command.voyage)}</p>
      </div>
    </article>
    <footer>
      <p>"That’s what they make of the result. The Board will ask what you knew."</p>
      <button class="primary" on.click={inquiry.convene()}>"Face the Board"</button>
    </footer>
  </main>
}
