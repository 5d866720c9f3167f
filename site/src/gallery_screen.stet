// The gowns on the sharing list.
import ../../src/gallery
import ./layout { Shell }

view Gallery() at "/" in Shell {
  live gowns = await Server.gallery.list()

  <main class="flow">
    <h1>"Gowns"</h1>
    <ul class="list">
      for gown in @gowns { <li class="gown-card"><h2>{gown.listing.name}</h2></li> }
    </ul>
  </main>
}
