# A stand-in for the dictionary service. It serves the words in a file, until it's interrupted:
#
#     python3 test/stand_in.py WORDS PORT [COMMAND...]
#
# With a command, it runs that with DICTIONARY_URL set, and stops when the command ends.
import contextlib
import http.server
import json
import os
import re
import subprocess
import sys
import threading
import urllib.parse


class Handler(http.server.BaseHTTPRequestHandler):
    def do_GET(self):
        query = urllib.parse.parse_qs(urllib.parse.urlsplit(self.path).query)
        [pattern] = query["pattern"]
        self.server.asked.append(pattern)
        self.server.before_answer()
        fits = re.compile(pattern, re.IGNORECASE).fullmatch
        body = json.dumps({"words": list(filter(fits, self.server.words))}).encode()

        # The program hangs up on an answer that's too large, and when it's killed.
        with contextlib.suppress(ConnectionError):
            self.send_response(200)
            self.send_header("Content-Length", str(len(body)))
            self.end_headers()
            self.wfile.write(body)

    def log_message(self, *_):
        pass


class StandIn(http.server.ThreadingHTTPServer):
    """Listens as soon as it's made. `asked` lists the patterns that it has been sent.

    A test can replace `words`, and `before_answer`, which is called for each request.
    """

    def __init__(self, words, port=0):
        super().__init__(("127.0.0.1", port), Handler)
        self.url = f"http://127.0.0.1:{self.server_port}"
        self.words = words
        self.asked = []
        self.before_answer = lambda: None

    def start(self):
        threading.Thread(target=self.serve_forever, args=[0.05], daemon=True).start()

    def stop(self):
        self.shutdown()
        self.server_close()


if __name__ == "__main__":
    word_file, port, *command = sys.argv[1:]
    with open(word_file) as file:
        service = StandIn(file.read().split(), int(port))

    if command:
        service.start()
        sys.exit(subprocess.call(command, env={**os.environ, "DICTIONARY_URL": service.url}))

    service.serve_forever()
