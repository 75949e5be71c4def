// Notes what the page draws, and brings up each scene that recoloring.py looks at.
{
  const { one, all, control, boxOf, lettersOf, until, pixelsOf, press, slideTo } = driver;

  // The pen may make an image and put the whole of it in place. Any other use is a fault.
  const faults = new Set();
  const pen = CanvasRenderingContext2D.prototype;
  let pictures = 0;
  for (const [name, { value }] of Object.entries(Object.getOwnPropertyDescriptors(pen))) {
    if (typeof value != "function" || name == "createImageData") continue;
    pen[name] = function (...args) {
      const call = `${name}(${args})`;
      if (call != "putImageData([object ImageData],0,0)") faults.add(`the page called ${call}`);
      pictures++;
      return value.apply(this, args);
    };
  }

  // A screenshot could miss an animation, so there may be none but on the words and the controls.
  for (const kind of ["animationstart", "transitionrun"]) {
    addEventListener(kind, ({ target }) => {
      if (target.closest("header, footer, button, .who, .what, .floating-panel")) return;
      faults.add(`a style sheet animates <${target.localName} class="${target.className}">`);
    });
  }

  // Waits for the canvas to stop changing.
  const settle = async () => {
    let last, stillFrames;
    await until(() => {
      stillFrames = pictures == last ? stillFrames + 1 : 0;
      last = pictures;
      return pictures > 0 && stillFrames > 8;
    });
  };

  const playUntil = async (name, condition) => {
    control(name)?.click();
    await until(() => control("Pause") && condition());
    press("Pause");
  };

  // It goes by the average, since there are stars.
  const isSkyDark = () => {
    const sky = pixelsOf(one("canvas"), 1000, 100, 200, 20);
    const greens = sky.filter((_, i) => i % 4 == 1);
    return greens.reduce((sum, level) => sum + level) / greens.length < 60;
  };

  // These come in this order, and each leaves the story paused.
  const scenes = {
    "the opening": () => playUntil("Play", () => true),
    "a moonlit night": () => playUntil("Hurry", isSkyDark),
    "a misty dawn": () => playUntil("Play", () => all(".song").length > 1 && !isSkyDark()),
    "a wet winter": () => slideTo(10),
    "year 30": () => slideTo(33),
    "a stack": () => {
      press("The jackhammer, as Banksia sings it");
      return until(() => one(".who"));
    },
    "a tune being made": async () => {
      press("Back to the gully");
      await until(() => control("Whistle"));
      press("Whistle");
      await until(() => one(".beat"));
      all(".beat").forEach((beat, i) => { for (let n = 0; n < i % 4; n++) beat.click(); });
      await until(() => control("Beat 12, high"));
    },
  };

  window.recoloring = {
    faults: () => [...faults],

    async show(scene) {
      await until(() => pictures > 0);
      await scenes[scene]();
      await settle();
    },

    layout: () => ({
      frame: boxOf(one(".frame")),
      slid: one(".frame").scrollLeft,
      words: all(".who, .what").map(label => boxOf(lettersOf(label))),
    }),

    // What's on the canvas itself, in base 64.
    png: () => one("canvas").toDataURL().split(",")[1],
    pixels: () => new Promise(resolve => {
      const reader = new FileReader();
      reader.onload = () => resolve(reader.result.split(",")[1]);
      reader.readAsDataURL(new Blob([pixelsOf(one("canvas"))]));
    }),
  };
}
