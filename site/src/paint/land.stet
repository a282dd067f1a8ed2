import shading { Rgb, srgb }

// The colors of a stretch of country, and of the sky above it.
pub table Land | soil: Rgb      | stripe: Rgb    | zenith: Rgb    | haze: Rgb      | skylight: Rgb {
  rose_dunes   | srgb(0xe2a688) | srgb(0xcf8a7c) | srgb(0x2c2560) | srgb(0xd98a8c) | srgb(0x64549c)
  salt_flats   | srgb(0xdcc8c4) | srgb(0xb0b4c8) | srgb(0x16305e) | srgb(0xc896a4) | srgb(0x485c94)
  amber_steppe | srgb(0xe4b484) | srgb(0xd09878) | srgb(0x18345c) | srgb(0xdc9478) | srgb(0x6c549c)
  violet_heath | srgb(0xc898b4) | srgb(0xa488bc) | srgb(0x281850) | srgb(0xcc7898) | srgb(0x545090)
}
