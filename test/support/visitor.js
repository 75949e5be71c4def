// Runs in the page before the page's own script. It works the controls, and measures what shows.
{
  const one = selector => document.querySelector(selector);
  const all = selector => [...document.querySelectorAll(selector)];

  // It's measured from the corner of the page, however that's scrolled.
  const onPage = ({ x, y, width, height }) => ({ x: x + scrollX, y: y + scrollY, width, height });
  const boxOf = element => onPage(element.getBoundingClientRect());

  // These are where the letters are, even if they've run out of their element.
  const linesOf = element => {
    const words = document.createRange();
    words.selectNodeContents(element);
    return [...words.getClientRects()].map(onPage);
  };

  const control = name => all("button, input").find(it => (it.ariaLabel ?? it.textContent) == name);

  window.visitor = {
    async arrive() {
      while (!one("input")) {
        if (performance.now() > 120_000) throw Error("the page never showed its slider");
        await new Promise(requestAnimationFrame);
      }
    },

    slideTo(day) {
      one("input").value = day;
      one("input").dispatchEvent(new Event("input", { bubbles: true }));
    },

    press: name => control(name).click(),

    restyle(rules) {
      const sheet = new CSSStyleSheet();
      sheet.replaceSync(rules);
      document.adoptedStyleSheets = [sheet];
    },

    boxOf: name => boxOf(control(name)),

    // For each row of a picture, which pixels stand out from the page.
    async inkOf(png) {
      const bytes = Uint8Array.from(atob(png), letter => letter.charCodeAt(0));
      const image = await createImageBitmap(new Blob([bytes]));
      const pen = new OffscreenCanvas(image.width, image.height).getContext("2d");
      const paper = getComputedStyle(document.body).backgroundColor.match(/\d+/g).slice(0, 3);
      pen.drawImage(image, 0, 0);
      return Array.from({ length: image.height }, (_, y) => {
        const row = pen.getImageData(0, y, image.width, 1).data;
        const isInk = x => paper.some((level, part) => Math.abs(row[x * 4 + part] - level) > 64);
        return Array.from({ length: image.width }, (_, x) => isInk(x));
      });
    },

    // Looks at each day. With `opens`, it also looks at its last song's stack, and at the beats
    // before and after three presses, which may change the advice beneath them.
    async tour(days, opens) {
      const looks = [];
      const lookAfter = async step => {
        await step();
        looks.push(this.look());
      };

      for (const day of days) {
        await lookAfter(() => this.slideTo(day));
        if (!opens) continue;
        await lookAfter(() => all(".song").at(-1).click());
        await this.press("Back to the gully");
        await lookAfter(() => this.press("Whistle"));
        for (const beat of all(".beat").slice(0, 3)) await beat.click();
        looks.push(this.look());
        await this.press("Cancel");
      }

      return looks;
    },

    look() {
      const { clientWidth, clientHeight, scrollWidth, scrollHeight } = document.documentElement;
      return {
        words: all("h2, .when p, .caption, .aside").map(element => element.textContent),
        window: { x: 0, y: 0, width: clientWidth, height: clientHeight },
        page: { x: 0, y: 0, width: scrollWidth, height: scrollHeight },
        frame: boxOf(one(".frame")),
        wall_width: boxOf(one("canvas")).width,
        lines: all("hgroup > *, .caption, .aside").flatMap(linesOf),
        controls: all("footer button, .years").map(boxOf),
      };
    },
  };
}
