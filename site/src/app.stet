import widgets/tooltips
import ./views/columns { Columns }
import ./views/marquee { Marquee }
import ./views/roll_call { RollCall }

view Page() {
  <div>
    <header class="masthead dark">
      <div class="bar">
        <span class="logo poster">
          <img src="/hat.svg" alt="" width="28" height="28"/>"Sharp Sharp"
        </span>
      </div>
      <div class="billing">
        <Marquee/>
        <RollCall/>
      </div>
    </header>
    <main><Columns/></main>
    <tooltips.Tooltips/>
  </div>
}
