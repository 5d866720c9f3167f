// The gowns on the sharing list, where a bride ticks the ones that she loves.
import icons { Icon }
import locale
import ../../src/fit { Misfit }
import ../../src/gallery { GownCard }
import ../../src/wedding
import ./gown_parts { Picture, Sizes, StageBadge, style_text }
import ./layout { Shell }
import ./promise { Promise }

pub table Showing | label: Str {
  everything      | "All gowns"
  my_size         | "My size"
  loved           | "Loved"
}

fn Showing.includes(self, gown: GownCard) -> Bool {
  match self {
    :everything => true
    :my_size => gown.misfit is none
    :loved => gown.is_loved
  }
}

// A bride's links lead here, since a fitter may be a bride too, and her first screen is the
// workroom.
view GalleryScreen(edit show: Showing = :everything) at "/gowns" in Shell {
  live gowns = await Server.gallery.list()
  live details = await Server.wedding.details()

  // A fitter is sent every retired gown, and a bride only those that she has ticked.
  <Gallery
    gowns={@gowns.filter(gown => gown.is_loved or not gown.is_retired)}
    has_details={@details is not none}
    show={edit @show}
  />
}

pub view Gallery(gowns: [GownCard], has_details: Bool, edit show: Showing) {
  live shown = gowns.filter(gown => @show.includes(gown))

  <main class="flow">
    <header>
      <hgroup>
        <h1>"Find the gown you love"</h1>
        <p>
          "Tick as many as you like. The fitter will invite you when there's a place for you in one."
        </p>
      </hgroup>
      <div class="segmented">
        for choice in Showing.all if choice is not :my_size or has_details {
          <button aria-pressed={choice == @show} on.click={@show = choice}>{choice.label}</button>
        }
      </div>
    </header>
    if not has_details {
      <p class="alert primary next-step">
        "To be matched with a gown, tell us your wedding date and two measurements."
        <a class="button primary" href="/wedding">"Add my details"</a>
      </p>
    }
    invited_to =
      gowns.filter(gown => gown.own_place?.stage == :invited).map(gown => Text(gown.listing.name))
    if not invited_to.is_empty() {
      <p class="alert success next-step">
        "You're invited to wear {locale.list(invited_to, :disjunction)}."
        <a class="button primary" href="/wedding">"Answer now"</a>
      </p>
    }
    if gowns.is_empty() {
      <p class="empty">"The fitter hasn't listed any gowns yet."</p>
    } else if @shown.is_empty() {
      <p class="empty">
        if @show is :loved {
          "Press the heart on a gown, and it will be kept here."
        } else {
          "There's no gown in your size just now."
        }
      </p>
    }
    <ul class="gallery">
      for gown in @shown { <Card gown={gown}/> }
    </ul>
  </main>
}

view Card(gown: GownCard) {
  <li class="gown-card">
    <Picture gown_id={gown.id} listing={gown.listing} photo_id={gown.photo_id}/>
    <hgroup>
      <h2><a href="/gowns/{gown.id}">{gown.listing.name}</a></h2>
      <p>
        {style_text(gown.listing)}
        if gown.sharing.brides > 0 {
          " · {gown.sharing.brides.with_noun("bride", "brides")} so far"
        }
      </p>
    </hgroup>
    <Heart gown={gown}/>
    <Badges gown={gown}/>
    <Sizes sizing={gown.listing.sizing}/>
  </li>
}

view GownScreen(id: Text) at "/gowns/{id}" in Shell {
  live gown = await Server.gallery.one(id)
  live listing = @gown.listing

  <title>{@listing.name}</title>
  <main class="flow">
    <div class="beside-picture">
      <Picture gown_id={id} listing={@listing} photo_id={@gown.photo_id}>
        <Heart gown={@gown}/>
      </Picture>
      <div class="stack">
        <a href="/gowns">"← All gowns"</a>
        <hgroup><h1>{@listing.name}</h1><p>{style_text(@listing)}</p></hgroup>
        <Badges gown={@gown}/>
        <p class="description">{@listing.description}</p>
        <Sizes sizing={@listing.sizing}/>
        if @gown.sharing.may_be_shorter {
          <p class="note">
            <Icon name={icons.scissors}/>
            "It has been cut or promised to a bride since it was listed, so it may be shorter now."
          </p>
        }
        if @gown.own_place is not none {
          <div><a class="button primary" href="/wedding">"See my place"</a></div>
        }
        <h2>"How sharing works"</h2>
        <p class="muted">
          "Between weddings the gown is cleaned, and then hemmed for the next bride. Cut cloth can't be put back, so the longest hem goes first."
        </p>
        <Promise/>
      </div>
    </div>
  </main>
}

// It fills at once, and empties again if the tick can't be saved.
view Heart(gown: GownCard) {
  live is_loved = Server.gallery.set_loved.pending_for(gown.id)?.is_loved else gown.is_loved

  <button
    class="heart icon"
    aria-label="Love {gown.listing.name}"
    aria-pressed={@is_loved}
    on.click={Server.gallery.set_loved(gown.id, not @is_loved)}
  >
    <Icon name={icons.heart}/>
  </button>
}

view Badges(gown: GownCard) {
  <div class="badges">
    if gown.own_place is some(place) {
      <StageBadge stage={place.stage}/>
    } else if gown.is_retired {
      <span class="badge">"No longer offered"</span>
    } else if gown.misfit is some(misfit) {
      <span class="badge">{misfit_text(misfit)}</span>
    }
  </div>
}

table misfit_text(misfit: Misfit) -> Str {
  :too_short               => "Shorter than you need"
  :too_tight or :too_loose => "Not in your waist size"
}
