// An open job, as a helper sees it.
import widgets/relative_time { RelativeTime }
import ../../src/board
import ./shell { Shell }

view QuoteScreen(id: Text) at "/work/{id}" in Shell {
  live listing = await Server.board.listing(id)
  live details = @listing.job.details

  <title>{@details.title}</title>
  <div class="stack form-page">
    <hgroup>
      <h1>{@details.title}</h1>
      <p>
        "{@listing.place.name}, {@listing.place.town} · {@details.kind.label} · posted "
        <RelativeTime at={@listing.job.posted} is_past={true}/>
      </p>
    </hgroup>
    if not @details.description.is_blank() { <p class="prose">{@details.description}</p> }
  </div>
}
