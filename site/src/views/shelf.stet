// What the desk's shelf and the visit's have in common. Each gives these a class, to size them.

// One year's place on a shelf, which is pressed to read that year's letters.
pub view ShelfPlace(name: Str, children: view(), ...button) {
  <button class="plain" aria-label={name} data-tip={name} ...>children()</button>
}

// The year on the shelf's edge, which is gilded if its lid fits.
pub view ShelfYear(fits: Bool, children: view(), ...span) {
  <span class.fits={fits} ...>children()</span>
}
