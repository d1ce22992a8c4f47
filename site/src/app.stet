import icons { Icon }
import widgets/tabs
import ./rules/examples
import ./rules/shading { Time }
import ./state/viewing
import ./views/deck { Deck }

view Page() {
  <main>
    <header class="masthead">
      <hgroup>
        <h1>"Shade on Solar Panels"</h1>
        <p>"Paint a rope's shadow on the roof, and see which wiring still runs the fridge."</p>
      </hgroup>
    </header>
    <section class="bench" aria-label="The boat">
      <tabs.Tabs
        id="times"
        aria-label="Time of day"
        items={Time.all}
        selected={viewing.time}
        on.select={viewing.show_time(value)}
      >
        view label(time) { <TimeLabel time={time}/> }
      </tabs.Tabs>
      <tabs.Panel id="times"><Deck plan={examples.one_rope()}/></tabs.Panel>
    </section>
  </main>
}

view TimeLabel(time: Time) {
  match time {
    :morning => <Icon name={icons.sunrise}/>
    :noon => <Icon name={icons.sun}/>
    :afternoon => <Icon name={icons.sunset}/>
  }
  {time.label}
}
