// The visit: your picture of her beside the woman, above the shelf.
import ../art/portrait { Likeness, Portrait }
import ../rules/calendar { last_year, letter_count }
import ../rules/facts { Topic }
import ../rules/visit { Visit }
import ../words/ending { recognition, title, welcome }
import ./chart { Chart }
import ./comparison { Comparison }
import ./her_picture { HerPicture }
import ./pot_shelf { PotShelf }
import ./slips { Slips }

pub view Meeting(visit: Visit) {
  live right = visit.facts_right()
  live postscripts = visit.postscripts_written()

  <main class="meeting">
    <header tabindex="-1" autofocus>
      <p class="caption">"Nelson, January {last_year + 1}"</p>
      <h2>{title(@right)}</h2>
      <p class="story">"{welcome(visit.welcome())} {recognition(@right)}"</p>
    </header>
    <div class="likenesses">
      <figure class="pictured">
        <Portrait
          likeness={Likeness.from_picture(visit.picture, last_year, visit.welcome())}
          label="Hester as you picture her"
        />
        <figcaption>"Your picture of her"</figcaption>
      </figure>
      <figure class="woman">
        <Portrait
          likeness={Likeness.from_life(visit.woman(), visit.welcome())}
          label="Hester as she is"
        />
        <figcaption>"Hester"</figcaption>
      </figure>
    </div>
    <PotShelf visit={visit}/>
    <dl>
      <Tally count={@right} total={Topic.all.size} label="things you had right"/>
      <Tally
        count={visit.changes_heard()}
        total={visit.changes().size}
        label="changes you heard of"
      />
      <Tally count={visit.lids_that_fit()} total={letter_count} label="lids that fit"/>
      <Tally count={visit.news_shared()} total={letter_count} label="letters with news of you"/>
      if @postscripts > 0 {
        <Tally
          count={visit.postscripts_answered()}
          total={@postscripts}
          label="questions of hers answered"
        />
      }
    </dl>
    <section><h3>"What you thought, and what is so"</h3><Comparison visit={visit}/></section>
    <section><h3>"Her picture of you"</h3><HerPicture exchanges={visit.exchanges}/></section>
    <section><h3>"Her forty years"</h3><Chart visit={visit}/></section>
    <section><h3>"What she never posted"</h3><Slips spells={visit.unposted()}/></section>
  </main>
}

view Tally(count: Int, total: Int, label: Str) {
  <div><dt>{label}</dt><dd><b>"{count}"</b>" of {total}"</dd></div>
}
