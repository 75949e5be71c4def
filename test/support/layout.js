// What layout.py measures in the page.
{
  const { one, all, boxOf, onPage, lettersOf, press, slideTo } = driver;
  const placeOf = element => onPage(boxOf(element));
  const linesOf = element => [...lettersOf(element).getClientRects()].map(onPage);

  const look = () => {
    const { clientWidth, clientHeight, scrollWidth, scrollHeight } = document.documentElement;
    return {
      words: all("h2, .when p, .caption, .aside").map(element => element.textContent),
      window: { x: 0, y: 0, width: clientWidth, height: clientHeight },
      page: { x: 0, y: 0, width: scrollWidth, height: scrollHeight },
      frame: placeOf(one(".frame")),
      wall_width: placeOf(one("canvas")).width,
      lines: all("hgroup > *, .caption, .aside").flatMap(linesOf),
      controls: all("footer button, .years").map(placeOf),
    };
  };

  window.layout = {
    // Looks at each day. With `opens`, it also looks at its last song's stack, and at the beats
    // before and after three presses, which may change the advice beneath them.
    async tour(days, opens) {
      const looks = [];
      const lookAfter = async step => {
        await step();
        looks.push(look());
      };

      for (const day of days) {
        await lookAfter(() => slideTo(day));
        if (!opens) continue;
        await lookAfter(() => all(".song").at(-1).click());
        await press("Back to the gully");
        await lookAfter(() => press("Whistle"));
        for (const beat of all(".beat").slice(0, 3)) await beat.click();
        looks.push(look());
        await press("Cancel");
      }

      return looks;
    },
  };
}
