// The screens where a fitter lists a gown, and edits one.
import editing { Draft }
import router
import ../../share/style { Shade, Silhouette }
import ../../src/account
import ../../src/gowns { Listing }
import ./gown_sketch { GownSketch }
import ./layout { Field, Shell }

view NewGown() at "/gowns/new" in Shell {
  live is_fitter = await Server.account.is_fitter()
  var draft = Draft<Listing>.blank()

  <title>"List a gown"</title>
  <main class="flow">
    if @is_fitter {
      <h1>"List a gown"</h1>
      <div class="beside-picture">
        <Preview draft={@draft}/>
        <form
          edits={edit @draft}
          key={1}
          on.submit={
            id = await Server.gowns.add(form)
            form.reset()
            router.push("/gowns/{id}/sequence")
          }
        >
          <ListingFields listing={edit @draft}/>
          <footer>
            <button class="primary">"Add to the list"</button>
            <button type="button" on.click={router.push("/")}>"Cancel"</button>
          </footer>
        </form>
      </div>
    } else {
      <h1>"Only a fitter can list a gown."</h1>
    }
  </main>
}

view EditGown(id: Text) at "/gowns/{id}/edit" in Shell {
  live listing = await Server.gowns.listing_of(id)
  var draft = Draft.of(@listing)

  <title>"Edit {@listing.name}"</title>
  <main class="flow">
    <h1>"Edit {@listing.name}"</h1>
    <div class="beside-picture">
      <Preview draft={@draft}/>
      <form
        edits={edit @draft}
        key={id}
        on.submit={
          await Server.gowns.update(id, form)
          router.push("/gowns/{id}/sequence")
        }
      >
        <ListingFields listing={edit @draft}/>
        <footer>
          <button class="primary">"Save"</button>
          <button type="button" on.click={router.push("/gowns/{id}/sequence")}>"Cancel"</button>
        </footer>
      </form>
    </div>
  </main>
}

view Preview(draft: Draft<Listing>) {
  <div class="picture">
    <GownSketch
      silhouette={draft.silhouette.value() else :a_line}
      shade={draft.shade.value() else :ivory}
    />
  </div>
}

view ListingFields(edit listing: Draft<Listing>) {
  <Field label="Name" value={edit @listing.name} required/>
  <div class="fields">
    <label>
      "Silhouette"
      <select value={edit @listing.silhouette}>
        for choice in Silhouette.all { <option value={choice.name}>{choice.label}</option> }
      </select>
    </label>
    <label>
      "Shade"
      <select value={edit @listing.shade}>
        for choice in Shade.all { <option value={choice.name}>{choice.label}</option> }
      </select>
    </label>
  </div>
  <div><label>"Description" <textarea value={edit @listing.description}></textarea></label></div>
  <div class="fields">
    <Field
      label="Length (cm)"
      hint="From the hollow of the neck, before any cut."
      inputmode="numeric"
      value={edit @listing.sizing.length}
      required
    />
    <Field
      label="Cleaning time (days)"
      hint="The least time from one wedding to the next."
      inputmode="numeric"
      value={edit @listing.sizing.cleaning_days}
      required
    />
    <Field
      label="Smallest waist (cm)"
      inputmode="numeric"
      value={edit @listing.sizing.min_waist}
      required
    />
    <Field
      label="Largest waist (cm)"
      inputmode="numeric"
      value={edit @listing.sizing.max_waist}
      required
    />
  </div>
}
