// Runs in the page before the page's own script. It works the controls, and measures what shows.
{
  const one = selector => document.querySelector(selector);
  const all = selector => [...document.querySelectorAll(selector)];

  // It's measured from the corner of the page, however that's scrolled.
  const onPage = ({ x, y, width, height }) => ({ x: x + scrollX, y: y + scrollY, width, height });
  const boxOf = element => onPage(element.getBoundingClientRect());

  // These are where the letters are, even if they've run out of their element.
  const linesOf = element => {
    const words = document.createRange();
    words.selectNodeContents(element);
    return [...words.getClientRects()].map(onPage);
  };

  const button = name => all("button").find(it => (it.ariaLabel ?? it.textContent) == name);

  window.visitor = {
    async arrive() {
      while (!one("input")) await new Promise(requestAnimationFrame);
    },

    slideTo(day) {
      one("input").value = day;
      one("input").dispatchEvent(new Event("input", { bubbles: true }));
    },

    press: name => button(name).click(),

    widenWords() {
      const sheet = new CSSStyleSheet();
      sheet.replaceSync(".caption, .aside { letter-spacing: 0.6em; }");
      document.adoptedStyleSheets = [sheet];
    },

    // Looks at each day. With `opens`, it also looks at its last song's stack, and at the beats
    // before and after three presses, which may change the advice beneath them.
    async tour(days, opens) {
      const looks = [];
      const lookAfter = async step => {
        await step();
        looks.push(this.look());
      };

      for (const day of days) {
        await lookAfter(() => this.slideTo(day));
        if (!opens) continue;
        await lookAfter(() => all(".song").at(-1).click());
        await this.press("Back to the gully");
        await lookAfter(() => this.press("Whistle"));
        for (const beat of all(".beat").slice(0, 3)) await beat.click();
        looks.push(this.look());
        await this.press("Cancel");
      }

      return looks;
    },

    look() {
      const { clientWidth, clientHeight, scrollWidth, scrollHeight } = document.documentElement;
      return {
        words: all("h2, .when p, .caption, .aside").map(element => element.textContent),
        window: { x: 0, y: 0, width: clientWidth, height: clientHeight },
        page: { x: 0, y: 0, width: scrollWidth, height: scrollHeight },
        frame: boxOf(one(".frame")),
        wall_width: boxOf(one("canvas")).width,
        lines: all("hgroup > *, .caption, .aside").flatMap(linesOf),
        controls: all("footer button, .years").map(boxOf),
      };
    },
  };
}
