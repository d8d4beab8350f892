// The shops' neon pictures. Each is centered, and is about 100 units across.
import ../rules/shops { Shop }

table picture(shop: Shop) -> Str {
  :noodles => "M-44 2h88C44 22 32 34 18 38v7h-36v-7C-32 34-44 22-44 2M-30-30 48-44M-30-22l78-6M-18-38c-7 14 5 24-1 40M-6-40c-7 14 5 26-1 42M6-42c-7 14 5 28-1 44M-24 18l8 6 8-6 8 6 8-6 8 6 8-6"
  :tea     => "M-38-6h64v12C26 24 14 34-6 34S-38 24-38 6ZM26 0c26-6 26 26-4 22M-44 44h76M-20-17c-9-10 8-14 0-25M-6-17c-9-12 8-18 0-30M8-17c-9-10 8-14 0-25"
}

pub view Emblem(shop: Shop) {
  <g fill="none" stroke-linecap="round" stroke-linejoin="round">
    <path d={picture(shop)} stroke="var(--shop)" stroke-width="7"/>
    <path d={picture(shop)} stroke="white" stroke-width="2.5"/>
  </g>
}
