// Runs in an empty tab, with no style sheet. It shows how the page's canvas ought to look.
{
  const { decode, pixelsOf } = driver;
  const windowIn = async png => pixelsOf(await decode(png), 0, 0, innerWidth, innerHeight);

  // How far inside a box a pixel's middle is, across and down.
  const depths = (box, x, y) => [
    Math.min(x + 0.5 - box.left, box.right - x - 0.5),
    Math.min(y + 0.5 - box.top, box.bottom - y - 0.5),
  ];

  const roundedCorner = 7;

  window.bare = {
    async show(png, { frame, slid }) {
      const canvas = await decode(png);
      const place = { left: frame.left - slid, top: frame.top, height: frame.height };
      canvas.style.position = "fixed";
      for (const side in place) canvas.style[side] = `${place[side]}px`;
      document.body.replaceChildren(canvas);
    },

    // Compares the frame in two screenshots, but for its edge, its corners and any words on it.
    async compare(onePng, otherPng, { frame, words }) {
      const [one, other] = [await windowIn(onePng), await windowIn(otherPng)];
      let changed = 0, worst = 0;
      for (let i = 0; i < innerWidth * innerHeight; i++) {
        const gap = part => Math.abs(one[i * 4 + part] - other[i * 4 + part]);
        const difference = Math.max(gap(0), gap(1), gap(2));
        if (difference == 0) continue;

        const [x, y] = [i % innerWidth, Math.floor(i / innerWidth)];
        const inFrame = depths(frame, x, y);
        if (Math.min(...inFrame) < 1 || Math.max(...inFrame) < roundedCorner) continue;
        if (words.some(box => Math.min(...depths(box, x, y)) > -2)) continue;
        changed++;
        worst = Math.max(worst, difference);
      }

      return { share: changed / (frame.width * frame.height), worst };
    },
  };
}
