// Checks how tall and how wide the printed pictures are.
import ./pictures
import ./runs

const search_tree = """
  typedef struct T \{ int key; struct T *left, *right; } T;
  T *insert(T *t, int key) \{
    if (!t) \{ t = calloc(1, sizeof(T)); t->key = key; }
    else if (key < t->key) t->left = insert(t->left, key);
    else t->right = insert(t->right, key);
    return t;
  }
  T *drop_least(T *t) \{
    if (!t->left) \{ T *rest = t->right; free(t); return rest; }
    t->left = drop_least(t->left);
    return t;
  }
  int main(void) \{
    T *root = NULL;
    for (int i = 0; i < 60; i++) \{
      root = insert(root, i * 7 % 11 + i);
      if (i >= 3) root = drop_least(root);
    }
    return 0;
  }
  """

const alternating_chain = """
  struct Odd \{ struct Even *next; };
  struct Even \{ int n; struct Odd *next; };
  int main(void) \{
    struct Odd *odd = malloc(4);
    for (int i = 0; i < 60; i++) \{
      struct Even *even = odd->next = malloc(8);
      free(odd);
      odd = even->next = malloc(4);
      free(even);
    }
  }
  """

const queue_without_prev = """
  typedef struct Q \{ int n; struct Q *prev, *next; } Q;
  int main(void) \{
    Q *head = calloc(1, sizeof(Q)), *tail = head;
    for (int i = 0; i < 60; i++) \{
      tail = tail->next = calloc(1, sizeof(Q));
      if (i >= 2) \{ Q *first = head; head = head->next; free(first); }
    }
  }
  """

test "a few nodes that keep being replaced stay near the top, and keep their arrows" {
  set_time_limit(120s)
  var arrows = 0, missing = 0
  for page in runs.drawn_pages(each(search_tree, alternating_chain, queue_without_prev), 120) {
    expect runs.picture(page).size <= 80
    rows = (pictures.read_page(page) else panic("it has a picture")).flat_map(box => box.rows)
    arrows += rows.count(row => row.sign == '●')
    missing += rows.count(row => row.sign == '○')
  }

  expect missing * 20 < arrows + missing
}
