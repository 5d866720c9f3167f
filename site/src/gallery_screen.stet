// The gowns on the sharing list.
import ../../src/account
import ../../src/gallery { GownCard }
import ./gown_parts { Sizes, style_text }
import ./gown_sketch { GownSketch }
import ./layout { Shell }

view Gallery() at "/" in Shell {
  live gowns = await Server.gallery.list()
  live is_fitter = await Server.account.is_fitter()

  <main class="flow">
    <header>
      <hgroup>
        <h1>"Find the gown you love"</h1>
        <p>"Tick as many as you like. The fitter will invite you when there's a place for you in one."</p>
      </hgroup>
      if @is_fitter { <a class="button primary" href="/gowns/new">"List a gown"</a> }
    </header>
    if @gowns.is_empty() { <p class="empty">"The fitter hasn't listed any gowns yet."</p> }
    <ul class="gallery">
      for gown in @gowns { <Card gown={gown}/> }
    </ul>
  </main>
}

view Card(gown: GownCard) {
  <li class="gown-card">
    <div class="picture"><GownSketch silhouette={gown.listing.silhouette} shade={gown.listing.shade}/></div>
    <hgroup>
      <h2>{gown.listing.name}</h2>
      <p>{style_text(gown.listing)}</p>
    </hgroup>
    <Sizes sizing={gown.listing.sizing}/>
  </li>
}
