// Builds a sorted list, reverses it, and frees it.
#include <stdlib.h>

typedef struct Node {
  int value;
  struct Node *next;
} Node;

void insert(Node **link, int value) {
  while (*link && (*link)->value < value)
    link = &(*link)->next;
  Node *node = malloc(sizeof(Node));
  node->value = value;
  node->next = *link;
  *link = node;
}

Node *reverse(Node *rest) {
  Node *done = NULL;
  while (rest) {
    Node *next = rest->next;
    rest->next = done;
    done = rest;
    rest = next;
  }
  return done;
}

int main(void) {
  Node *head = NULL;
  insert(&head, 30);
  insert(&head, 10);
  insert(&head, 20);
  head = reverse(head);
  while (head) {
    Node *next = head->next;
    free(head);
    head = next;
  }
  return 0;
}
