# A stand-in for the dictionary service. It serves the words in a file, until it's interrupted:
#
#     python3 test/stand_in.py WORDS PORT
import http.server
import json
import re
import sys
import urllib.parse


def make_server(words, port):
    """Returns a server whose `asked` lists the patterns that it has been sent.

    It calls its `before_answer` for each, which a test can replace.
    """

    class Handler(http.server.BaseHTTPRequestHandler):
        def do_GET(self):
            query = urllib.parse.parse_qs(urllib.parse.urlsplit(self.path).query)
            [pattern] = query["pattern"]
            self.server.asked.append(pattern)
            self.server.before_answer()
            fits = re.compile(pattern, re.IGNORECASE).fullmatch
            body = json.dumps({"words": list(filter(fits, words))}).encode()
            self.send_response(200)
            self.send_header("Content-Length", str(len(body)))
            self.end_headers()
            self.wfile.write(body)

        def log_message(self, *_):
            pass

    server = http.server.ThreadingHTTPServer(("127.0.0.1", port), Handler)
    server.asked = []
    server.before_answer = lambda: None
    return server


if __name__ == "__main__":
    with open(sys.argv[1]) as file:
        make_server(file.read().split(), int(sys.argv[2])).serve_forever()
