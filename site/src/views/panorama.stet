// The campus in cutaway: the sky, the plant, the buildings, and the main beneath them.
import ../rules/building { Site }
import ./buildings { Building }
import ./caption { Caption }
import ./layout { ground, height, width }
import ./sky { Sky }
import ./water
import ./works { Works }

pub view Panorama() {
  <section class="panorama" aria-label="The campus">
    <div class="scroller" tabindex="0">
      <svg
        viewBox="0 0 {width} {height}"
        role="img"
        aria-label="Slugs of hot water travel from the plant, under six buildings, and back."
      >
        <Sky/>
        <rect class="earth" y={ground} width={width} height={height - ground}/>
        <path class="lawn" d="M 0 {ground + 2.0} H {width}"/>
        <Works/>
        for site in Site.all { <Building site={site}/> }
        <water.Main/>
      </svg>
    </div>
    <Caption/>
  </section>
}
