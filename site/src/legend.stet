// Chooses what the ground's color stands for, and shows its scale.
import widgets/tabs
import ./draw/layer { Layer }

pub var shown = Layer.age

pub view Legend() {
  <section class="legend">
    <tabs.Tabs
      id="layers"
      aria-label="Color the ground by"
      items={Layer.all}
      selected={@shown}
      on.select={@shown = value}
    >
      view label(choice) { {choice.label} }
    </tabs.Tabs>
    <tabs.Panel id="layers">
      <p>{@shown.title}</p>
      <svg aria-hidden="true">
        <linearGradient id="scale">
          for k, hex in layer.hex_colors(@shown) key k {
            <stop offset="{k * 20}%" stop-color="rgb({hex >> 16} {(hex >> 8) & 255} {hex & 255})"/>
          }
        </linearGradient>
        <rect width="100%" height="100%" rx="4" fill="url(#scale)"/>
      </svg>
      <p class="marks">
        for mark in layer.marks(@shown) { <span>{mark}</span> }
      </p>
    </tabs.Panel>
  </section>
}
