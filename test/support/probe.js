// Runs in the page before the page's own script. It notes what's drawn, and works the controls.
{
  const one = selector => document.querySelector(selector);
  const all = selector => [...document.querySelectorAll(selector)];

  // The pen may make an image and put the whole of it in place. Any other use is a fault.
  const faults = new Set();
  const pen = CanvasRenderingContext2D.prototype;
  const { getImageData } = pen;
  let pictures = 0;
  for (const [name, { value }] of Object.entries(Object.getOwnPropertyDescriptors(pen))) {
    if (typeof value != "function" || name == "createImageData") continue;
    pen[name] = function (...args) {
      const call = `${name}(${args})`;
      if (call != "putImageData([object ImageData],0,0)") faults.add(`the page called ${call}`);
      pictures++;
      return value.apply(this, args);
    };
  }

  // A screenshot could miss an animation, so there may be none but on the words and the controls.
  for (const kind of ["animationstart", "transitionrun"]) {
    addEventListener(kind, ({ target }) => {
      if (target.closest("header, footer, button, .who, .what, .floating-panel")) return;
      faults.add(`a style sheet animates <${target.localName} class="${target.className}">`);
    });
  }

  const boxOf = thing => thing.getBoundingClientRect().toJSON();

  const boxOfWords = element => {
    const words = document.createRange();
    words.selectNodeContents(element);
    return boxOf(words);
  };

  const pixelsOf = canvas =>
    getImageData.call(canvas.getContext("2d"), 0, 0, canvas.width, canvas.height).data;

  const until = async condition => {
    const deadline = performance.now() + 120_000;
    while (!condition()) {
      if (performance.now() > deadline) throw Error(`this never came true: ${condition}`);
      await new Promise(requestAnimationFrame);
    }
  };

  // Waits for the canvas to stop changing.
  const settle = async () => {
    let last, stillFrames;
    await until(() => {
      stillFrames = pictures == last ? stillFrames + 1 : 0;
      last = pictures;
      return pictures > 0 && stillFrames > 8;
    });
  };

  const button = name => all("button").find(it => (it.ariaLabel ?? it.textContent) == name);

  const playUntil = async (control, condition) => {
    button(control)?.click();
    await until(() => button("Pause") && condition());
    button("Pause").click();
  };

  const skipTo = day => {
    one("input").value = day;
    one("input").dispatchEvent(new Event("input", { bubbles: true }));
  };

  // It goes by the average, since there are stars.
  const isSkyDark = () => {
    const sky = getImageData.call(one("canvas").getContext("2d"), 1000, 100, 200, 20).data;
    const greens = sky.filter((_, i) => i % 4 == 1);
    return greens.reduce((sum, level) => sum + level) / greens.length < 60;
  };

  // These come in this order, and each leaves the story paused.
  const scenes = {
    "the opening": () => playUntil("Play", () => true),
    "a moonlit night": () => playUntil("Hurry", isSkyDark),
    "a misty dawn": () => playUntil("Play", () => all(".song").length > 1 && !isSkyDark()),
    "a wet winter": () => skipTo(10),
    "year 30": () => skipTo(33),
    "a stack": () => {
      button("The jackhammer, as Banksia sings it").click();
      return until(() => one(".who"));
    },
    "a tune being made": async () => {
      button("Back to the gully").click();
      await until(() => button("Whistle"));
      button("Whistle").click();
      await until(() => one(".beat"));
      all(".beat").forEach((beat, i) => { for (let n = 0; n < i % 4; n++) beat.click(); });
      await until(() => button("Beat 12, high"));
    },
  };

  window.probe = {
    faults: () => [...faults],

    async show(scene) {
      await until(() => pictures > 0);
      await scenes[scene]();
      await settle();
    },

    layout: () => ({
      frame: boxOf(one(".frame")),
      slid: one(".frame").scrollLeft,
      words: all(".who, .what").map(boxOfWords),
    }),

    // What's on the canvas itself, in base 64.
    png: () => one("canvas").toDataURL().split(",")[1],
    pixels: () => new Promise(resolve => {
      const reader = new FileReader();
      reader.onload = () => resolve(reader.result.split(",")[1]);
      reader.readAsDataURL(new Blob([pixelsOf(one("canvas"))]));
    }),
  };
}
