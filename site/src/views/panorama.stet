// The campus in cutaway: the sky, the plant, the buildings, and the main beneath them.
import ./layout { ground, height, width }
import ./water

pub view Panorama() {
  <section class="panorama" aria-label="The campus">
    <div class="scroller" tabindex="0">
      <svg
        viewBox="0 0 {width} {height}"
        role="img"
        aria-label="Slugs of hot water travel from the plant, under six buildings, and back."
      >
        <rect class="earth" y={ground} width={width} height={height - ground}/>
        <water.Main/>
      </svg>
    </div>
  </section>
}
