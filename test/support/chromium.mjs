// Starts Chromium, and sends it commands.
import { spawn } from "node:child_process";
import { once } from "node:events";
import { mkdtempSync, rmSync } from "node:fs";
import { tmpdir } from "node:os";
import { join } from "node:path";

// Chromium takes commands on one pipe and answers on another, and quits if they're closed.
export async function launch() {
  const profile = mkdtempSync(join(tmpdir(), "phone-"));
  const child = spawn(
    process.env.CHROME_PATH ?? "chromium",
    ["--headless", "--no-sandbox", "--remote-debugging-pipe", `--user-data-dir=${profile}`],
    { stdio: ["ignore", "ignore", "ignore", "pipe", "pipe"] },
  );
  await once(child, "spawn");

  const waiting = new Map();
  let count = 0, unread = "";
  child.stdio[4].setEncoding("utf8").on("data", text => {
    const messages = (unread + text).split("\0");
    unread = messages.pop();
    for (const reply of messages.map(it => JSON.parse(it))) waiting.get(reply.id)?.(reply);
  });

  const send = (method, params, sessionId) => new Promise((resolve, reject) => {
    waiting.set(++count, ({ error, result }) => error ? reject(Error(error.message)) : resolve(result));
    child.stdio[3].write(JSON.stringify({ id: count, method, params, sessionId }) + "\0");
  });
  const close = async () => {
    send("Browser.close");
    await once(child, "exit");
    rmSync(profile, { recursive: true, maxRetries: 10 });
  };
  return { send, close };
}
