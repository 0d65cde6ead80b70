# Starts and calls the built server, for the scripts beside this file.
import http.client, json, os, subprocess, time, uuid

PASSWORD = "a-long-test-password"


class Client:
    def __init__(self):
        self.cookie = ""

    def call(self, export, status=200, **arguments):
        body = json.dumps(arguments, ensure_ascii=False).encode()
        return self.post(export, "application/json", body, status)

    def upload(self, export, file, status=200, **arguments):
        boundary = uuid.uuid4().hex
        body = (
            f'--{boundary}\r\nContent-Disposition: form-data; name="arguments"\r\n\r\n'
            f'{json.dumps(dict(arguments, file=1))}\r\n'
            f'--{boundary}\r\nContent-Disposition: form-data; name="file"; filename="study.csv"\r\n\r\n'
        ).encode() + file + f"\r\n--{boundary}--\r\n".encode()
        return self.post(export, f"multipart/form-data; boundary={boundary}", body, status)

    def post(self, export, content_type, body, status=200):
        connection = http.client.HTTPConnection("127.0.0.1", int(os.environ["PORT"]), timeout=30)
        headers = {
            "Content-Type": content_type,
            "Origin": os.environ["URL"].rstrip("/"),
            "Idempotency-Key": str(uuid.uuid4()),
            "Cookie": self.cookie,
        }
        connection.request("POST", f"/_calls/{export}", body, headers)
        reply = connection.getresponse()
        text = reply.read()
        assert reply.status == status, (export, reply.status, text)
        if cookies := reply.headers.get_all("Set-Cookie"):
            self.cookie = "; ".join(cookie.split(";")[0] for cookie in cookies)
        return json.loads(text or "null")


def eventually(attempt):
    for _ in range(300):
        try:
            if result := attempt():
                return result
        except ConnectionRefusedError:
            pass
        time.sleep(0.1)
    raise TimeoutError(open("log").read())


def signed_in(email):
    client = Client()
    client.call("account/sign_in", email=email, password=PASSWORD)
    return client


# Calls `check` with the first admin's client.
def run_with_server(check, **more_settings):
    settings = dict(os.environ, ADMIN_EMAIL="admin@example.com", ADMIN_PASSWORD=PASSWORD, **more_settings)
    with open("log", "w") as log:
        server = subprocess.Popen([os.environ["PROGRAM"]], env=settings, stdout=log, stderr=log)
        try:
            check(eventually(lambda: signed_in("admin@example.com")))
        finally:
            server.terminate()
            server.wait()
