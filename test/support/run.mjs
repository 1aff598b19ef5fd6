// Runs a script's tests on the built site, in Chromium and in real time.
import { launch } from "./chromium.mjs";
import { TooLate } from "./glides.mjs";
import { Phone } from "./phone.mjs";
import { serve } from "./server.mjs";

// Runs each test from the opening screen.
export async function run(tests) {
  const server = await serve(process.env.SITE);
  const chromium = await launch();
  try {
    for (const [title, test] of Object.entries(tests)) {
      for (let tries = 1; ; tries++) {
        const phone = await Phone.open(chromium, `http://127.0.0.1:${server.address().port}/`);
        const error = await test(phone).then(() => null, thrown => thrown);
        await phone.close();
        if (error instanceof TooLate && tries < 5) continue;
        console.log(error ? `FAILED: ${title}\n${error.stack}` : `ok: ${title}`);
        if (error) process.exitCode = 1;
        break;
      }
    }
  } finally {
    await chromium.close();
    server.close();
  }
}
