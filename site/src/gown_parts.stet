// How a gown is described, wherever it's shown.
import ../../share/sizes { Sizing }
import ../../share/stage { Stage }
import ../../src/gowns { Listing }
import ./gown_sketch { GownSketch }

pub fn style_text(listing: Listing) -> Text { "{listing.silhouette.label} · {listing.shade.label}" }

pub view Picture(gown_id: Str, listing: Listing, photo_id: Text?, children: view()) {
  <div class="picture">
    if photo_id is some(version) {
      <img
        src="/photos/{gown_id}?version={version}"
        alt="A photo of {listing.name}"
        loading="lazy"
      />
    } else {
      <GownSketch silhouette={listing.silhouette} shade={listing.shade}/>
    }
    children()
  </div>
}

pub view Sizes(sizing: Sizing) {
  <dl class="facts">
    <div><dt>"Length"</dt><dd>"{sizing.length} cm"</dd></div>
    <div><dt>"Waist"</dt><dd>"{sizing.min_waist}–{sizing.max_waist} cm"</dd></div>
    <div><dt>"Cleaning"</dt><dd>{sizing.cleaning_days.with_noun("day", "days")}</dd></div>
  </dl>
}

pub view StageBadge(stage: Stage) {
  <span
    class="badge"
    class.primary={stage is :proposed}
    class.warning={stage is :invited}
    class.success={stage is :accepted}
  >
    {stage.label}
  </span>
}
