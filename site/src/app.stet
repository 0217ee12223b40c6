// A drill that trains potters to judge what a wet pot will hold once it's fired.
import ./drill/wheel { Wheel }

view Page() {
  <div class="page">
    <header class="masthead">
      <hgroup>
        <h1>"How Much Will It Hold"</h1>
        <p>
          "Clay shrinks in every direction. Train your eye to see the fired pot in the wet one."
        </p>
      </hgroup>
    </header>
    <main><Wheel/></main>
  </div>
}
