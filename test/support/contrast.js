// What contrast.py measures in the page.
{
  const { control, boxOf, onPage, decode, pixelsOf } = driver;

  window.contrast = {
    placeOf: name => onPage(boxOf(control(name))),

    // For each row of a picture, which pixels stand out from the page.
    async inkOf(png) {
      const picture = await decode(png);
      const paper = getComputedStyle(document.body).backgroundColor.match(/\d+/g).slice(0, 3);
      return Array.from({ length: picture.height }, (_, y) => {
        const row = pixelsOf(picture, 0, y, picture.width, 1);
        const isInk = x => paper.some((level, part) => Math.abs(row[x * 4 + part] - level) > 64);
        return Array.from({ length: picture.width }, (_, x) => isInk(x));
      });
    },
  };
}
