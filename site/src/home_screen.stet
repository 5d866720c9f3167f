// The first screen is the workroom for a fitter, and the gallery for a bride.
import ../../src/account
import ../../src/gallery
import ../../src/wedding
import ./gallery_screen { Gallery, Showing }
import ./layout { Shell }
import ./workroom_screen { Workroom }

view Home(edit show: Showing = :everything) at "/" in Shell {
  live is_fitter = await Server.account.is_fitter()
  live gowns = await Server.gallery.list()
  live details = await Server.wedding.details()

  if @is_fitter {
    <Workroom/>
  } else {
    <Gallery gowns={@gowns} has_details={@details is not none} show={edit @show}/>
  }
}
