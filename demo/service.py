"""A stand-in for the payout service, for trying the worker and for the scripts in test/.

    python3 demo/service.py PORT

It keeps its payouts in memory, refuses the destination "closed", and stops after ten minutes.
"""
import json
import random
import sys
import threading
import time
from decimal import Decimal
from http.server import BaseHTTPRequestHandler, ThreadingHTTPServer


class Service(ThreadingHTTPServer):
    request_queue_size = 128

    def __init__(self, port, delay=0.0, loss_rate=0.0):
        super().__init__(("127.0.0.1", port), Handler)
        self.delay, self.loss_rate = delay, loss_rate
        self.lock = threading.Lock()
        self.answers = {}  # for each key, the first request's body and its answer
        self.paid = []
        self.conflicts = 0
        threading.Thread(target=self.serve_forever, daemon=True).start()

    def answer(self, key, body):
        with self.lock:
            if key not in self.answers:
                self.answers[key] = (body, self.pay(json.loads(body, parse_float=Decimal)))
            first_body, answer = self.answers[key]
            if body != first_body:
                self.conflicts += 1
                return 409, {}
            return 200, answer

    def pay(self, order):
        if order["destination"] == "closed":
            return {"status": "refused", "reason": "account closed"}
        self.paid.append(order)
        return {"status": "paid", "reference": f"tr_{len(self.paid)}"}

    def handle_error(self, request, address):
        # A worker that's killed drops its connections.
        if not isinstance(sys.exc_info()[1], ConnectionError):
            super().handle_error(request, address)


class Handler(BaseHTTPRequestHandler):
    def do_POST(self):
        size = int(self.headers.get("content-length", -1))
        body = self.rfile.read(max(size, 0))
        if len(body) != size:
            return
        status, answer = self.server.answer(self.headers["idempotency-key"], body)
        time.sleep(self.server.delay)
        if random.random() < self.server.loss_rate:
            return  # The payout is made, and the reply is lost.
        reply = json.dumps(answer).encode()
        self.send_response(status)
        self.send_header("content-length", str(len(reply)))
        self.end_headers()
        self.wfile.write(reply)

    def log_message(self, *_):
        pass


if __name__ == "__main__":
    Service(int(sys.argv[1]), delay=0.5)
    time.sleep(600)
